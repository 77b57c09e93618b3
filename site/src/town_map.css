figure { container: map / inline-size; display: grid; gap: .75rem; width: 100%; margin: 0 }

/* The map fits the window's height if it can, but its squares stay large enough for a label. */
.atlas {
  --side: clamp(3.75rem, (100dvh - 20rem) / var(--rows), 6.5rem);
  display: grid;
  grid-template: 1.25rem auto / 1.25rem minmax(0, 1fr);
  width: min(100%, var(--side) * var(--columns) + 1.75rem);
  margin-inline: auto;
  direction: ltr;
  user-select: none;
}

.column-names, .row-names { display: grid; place-items: center; font-size: .7rem; color: var(--muted-foreground) }
.column-names { grid-area: 1 / 2; grid-template-columns: repeat(var(--columns), 1fr); padding-inline: 4px }
.row-names { grid-area: 2 / 1; grid-template-rows: repeat(var(--rows), 1fr); padding-block: 4px }
.atlas :global(.squares) { grid-area: 2 / 2 }

.squares {
  display: grid;
  grid-template-columns: repeat(var(--columns), minmax(0, 1fr));
  padding: 3px;
  border: 1px solid var(--border);
  border-radius: 8px;
  background: var(--street);
  isolation: isolate;
  print-color-adjust: exact;
}

.square { --ground: var(--block); --halo: var(--ground); container: square / inline-size; position: relative; aspect-ratio: 1 }
.square::before { content: ""; position: absolute; inset: var(--curb); border-radius: 9%; background: var(--ground) }
.square[data-ground=park] { --ground: var(--park) }
.square[data-ground=water] { --ground: var(--water) }
.square[data-ground=water]::before { inset: 0; border-radius: 0 }

.landmark {
  position: absolute;
  inset: 0;
  z-index: 2;
  display: flex;
  flex-direction: column;
  align-items: center;
  justify-content: center;
  gap: 1px;
  pointer-events: none;
}

.landmark :global(svg) { flex: none; width: 32cqw; height: 32cqw }

/* A long word spills over its square, so it has a halo in that square's color. */
.landmark span {
  font-size: clamp(.625rem, 16cqw, .75rem);
  font-weight: 600;
  line-height: 1;
  text-align: center;
  overflow-wrap: normal;
  -webkit-text-stroke: 3px var(--halo);
  paint-order: stroke;
}

/* When the squares are too small for labels, the key under the map has them. A screen reader always gets it. */
.key { display: flex; height: 0; overflow: hidden; flex-wrap: wrap; justify-content: center; gap: .25rem 1rem; margin: 0; padding: 0; font-size: .8rem }
.key li { display: flex; align-items: center; gap: .3rem; margin: 0 }
@container map (width < 41rem) { .key { height: auto } }

@container square (width < 3.1rem) {
  .landmark span { font-size: 0 }
  .landmark :global(svg) { width: 55cqw; height: 55cqw }
}

.outline { position: absolute; inset: -1.5px; z-index: 1; border: 0 solid var(--foreground); pointer-events: none }
.outline.dashed { border-style: dotted; border-color: var(--own-line) }
.north { border-top-width: var(--line, 3px) }
.east { border-right-width: var(--line, 3px) }
.south { border-bottom-width: var(--line, 3px) }
.west { border-left-width: var(--line, 3px) }

.thumbnail { --line: 2px; width: min(100%, 12rem * var(--columns) / var(--rows)); margin-inline: auto; direction: ltr }
