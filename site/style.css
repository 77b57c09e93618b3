@import "stet/look";

/* The build works out the page's colors from this one. `stet doc PAGE-PARTS.look` has the other settings, and the classes. */
@palette { color: #b4451f; gray: warm }

:root { --font-heading: "Iowan Old Style", "Palatino Linotype", Palatino, Georgia, serif }

h1, h2, h3 { font-family: var(--font-heading) }

/* These can hold a name or a title, which may be one word that's wider than a phone. */
h1, h2, h3, [role=tab], .alert, .toast, .copied-from { overflow-wrap: anywhere }

/* Larger text doesn't widen a phone's margins, which would shrink the map. The app's name grows only
   as far as its bar allows, and on a wider screen it's the reader's name that gives way. */
@media (width < 30rem) {
  .shell > :is(header, main) { padding-inline: 16px; column-gap: 8px }
  .data-table { margin-inline: -10px; padding-inline: 10px }
  .brand { font-size: min(1.07em, 5vw) }
}

@media (width >= 30rem) { .brand { flex: none } }
.shell > header .row { min-width: 0; flex-wrap: nowrap }
.reader-name { overflow: hidden; text-overflow: ellipsis }

/* A card's one link or button covers all of it. */
.cards { display: grid; grid-template-columns: repeat(auto-fill, minmax(min(100%, 18rem), 1fr)); gap: 1rem; padding: 0; list-style: none }
.cards > li { position: relative; display: flex; flex-direction: column; gap: .5rem; margin: 0; overflow-wrap: anywhere }
.cards > li:hover { border-color: var(--primary) }
.cards p { margin: 0 }
.cards h3 { margin: .5rem 0 0; font-size: 1.2rem }
.cards h3 > * { color: inherit; font: inherit; text-decoration: none }
.cards h3 > *::after { content: ""; position: absolute; inset: 0 }
.next-step { display: flex; align-items: center; gap: .35rem; margin-top: auto; color: var(--primary-text); font-weight: 600 }

.survey-status { display: flex; flex-wrap: wrap; align-items: center; gap: .25rem .5rem; color: var(--muted-foreground) }
.introduction { max-width: 70ch; white-space: pre-line; overflow-wrap: anywhere }

/* Tabs wrap, and so does a name that's too long for a row of its own. */
[role=tablist] { flex-wrap: wrap; row-gap: 0 }
[role=tab] { max-width: 100%; height: auto; padding-block: .5rem; white-space: normal; text-align: start }

/* With larger text, these are wider than a phone. */
.segmented { flex-wrap: wrap; height: auto }
.downloads button { max-width: 100%; height: auto; padding-block: .25rem; white-space: normal }

/* A board is a heading, a map and a panel. On a wide screen, the map is beside the other two. */
.board { display: grid; grid-template-columns: minmax(0, 1fr); gap: 1rem 2rem; align-items: start }
.board h2 { font-size: 1.5rem; outline: none; scroll-margin-top: 5rem }
.board h2 em { color: var(--primary-text) }

@media (width >= 60rem) {
  .board { grid-template: auto 1fr / minmax(0, 1fr) 20rem }
  .board > figure { grid-area: 1 / 1 / span 2 }
}

.aside-note { display: flex; gap: .5rem; font-size: .85rem; color: var(--muted-foreground) }
.aside-note svg { flex: none; margin-top: .15rem }

@media print { .no-print { display: none } }

.short-form { max-width: 28rem }

.sign-in { width: 100%; max-width: 24rem; margin-inline: auto }
.sign-in h2 { font-size: 1.4rem }
.signed-out { visibility: hidden }
.sign-in-again { width: 26rem; border: 0; background: none; box-shadow: none }
.sign-in-again[open] { display: grid; gap: 1rem }
.sign-in-again > .row { order: -1 }
.sign-in-again::backdrop { background: var(--background) }
fieldset[name=code] { display: contents }
