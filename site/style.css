@import "stet/look";

/* The build works out the page's colors from this one. `stet doc PAGE-PARTS.look` has the other settings, and the classes. */
@palette { color: #b4451f; gray: warm }

/* These color the map. --curb is half the width of a street. */
:root {
  --font-heading: "Iowan Old Style", "Palatino Linotype", Palatino, Georgia, serif;
  --street: light-dark(#fffdf8, #171412);
  --block: light-dark(#ece7dd, #2e2a26);
  --park: light-dark(#c6dfb4, #2c4428);
  --water: light-dark(#b5d9ec, #1f4358);
  --ink: #b4451f;
  --own-line: light-dark(#0a84ff, #ffd60a);
  --curb: 5%;
}

h1, h2, h3 { overflow-wrap: anywhere }

/* A card's one link or button covers all of it. */
.cards { display: grid; grid-template-columns: repeat(auto-fill, minmax(min(100%, 18rem), 1fr)); gap: 1rem; padding: 0; list-style: none }
.cards > li { position: relative; display: flex; flex-direction: column; gap: .5rem; margin: 0; overflow-wrap: anywhere }
.cards > li:hover { border-color: var(--primary) }
.cards h3 { margin-top: .5rem; font-size: 1.2rem }
.cards h3 > * { color: inherit; font: inherit; text-decoration: none }
.cards h3 > *::after { content: ""; position: absolute; inset: 0 }
.next-step { display: flex; align-items: center; gap: .35rem; margin-top: auto; color: var(--primary-text); font-weight: 600 }

.survey-status { display: flex; flex-wrap: wrap; align-items: center; gap: .25rem .5rem }
.introduction { max-width: 70ch; white-space: pre-line; overflow-wrap: anywhere }
.short-form { max-width: 28rem }

.sign-in { width: 100%; max-width: 24rem; margin-inline: auto }
.signed-out { visibility: hidden }
.sign-in-again { width: 26rem; border: 0; background: none; box-shadow: none }
.sign-in-again[open] { display: grid; gap: 1rem }
.sign-in-again > .row { order: -1 }
.sign-in-again::backdrop { background: var(--background) }
fieldset[name=code] { display: contents }
