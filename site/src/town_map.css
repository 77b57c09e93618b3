figure { display: grid; gap: .75rem; width: 100%; margin: 0 }

/* The map fits the window's height if it can, but its squares stay large enough for a label. On a
   phone they can't grow with the reader's text, so whatever has to fit one has its least size in px. */
.atlas {
  --side: clamp(3.75rem, (100dvh - 20rem) / var(--rows), 6.5rem);
  display: grid;
  grid-template: 20px auto / 20px minmax(0, 1fr);
  width: min(100%, var(--side) * var(--columns) + 28px);
  margin-inline: auto;
  direction: ltr;
  user-select: none;
}

.column-names, .row-names { display: grid; place-items: center; font-size: 11.2px; color: var(--muted-foreground) }
.column-names { grid-area: 1 / 2; grid-template-columns: repeat(var(--columns), 1fr); padding-inline: 4px }
.row-names { grid-area: 2 / 1; grid-template-rows: repeat(var(--rows), 1fr); padding-block: 4px }
.atlas :global(.squares) { grid-area: 2 / 2 }

.key { display: flex; flex-wrap: wrap; justify-content: center; gap: .25rem 1rem; margin: 0; padding: 0; font-size: .8rem }
.key li { display: flex; align-items: center; gap: .3rem; margin: 0; overflow-wrap: anywhere }
.key li > :global(*) { flex: none }

.thumbnail { --line-width: 2px; width: min(100%, 12rem * var(--columns) / var(--rows)); margin-inline: auto; direction: ltr }
