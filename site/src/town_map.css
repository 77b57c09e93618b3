figure { display: grid; gap: .75rem; width: 100%; margin: 0 }

/* The map fits the window's height if it can, but its squares stay large enough for a label. On a
   phone they can't grow with the reader's text, so whatever has to fit one has its least size in px. */
.atlas {
  --side: clamp(3.75rem, (100dvh - 20rem) / var(--rows), 6.5rem);
  display: grid;
  grid-template: 20px auto / 20px minmax(0, 1fr);
  width: min(100%, var(--side) * var(--columns) + 28px);
  margin-inline: auto;
  direction: ltr;
  user-select: none;
}

.column-names, .row-names { display: grid; place-items: center; font-size: 11.2px; color: var(--muted-foreground) }
.column-names { grid-area: 1 / 2; grid-template-columns: repeat(var(--columns), 1fr); padding-inline: 4px }
.row-names { grid-area: 2 / 1; grid-template-rows: repeat(var(--rows), 1fr); padding-block: 4px }
.atlas :global(.squares) { grid-area: 2 / 2 }

.squares {
  display: grid;
  grid-template-columns: repeat(var(--columns), minmax(0, 1fr));
  padding: 3px;
  border: 1px solid var(--border);
  border-radius: 8px;
  background: var(--street);
  color: var(--foreground);
  isolation: isolate;
  print-color-adjust: exact;
}

.square { --ground: var(--block); --halo: var(--ground); container: square / inline-size; position: relative; aspect-ratio: 1 }
.square::before { content: ""; position: absolute; inset: var(--curb); border-radius: 9%; background: var(--ground) }
.square[data-ground=park] { --ground: var(--park) }
.square[data-ground=water] { --ground: var(--water) }
.square[data-ground=water]::before { inset: 0; border-radius: 0 }

/* A layer sets --taken-above and --taken-right to keep the landmark off its own marks. A label that
   doesn't fit in the rest wraps to a second column, far out of sight, and is left to the key. */
.landmark {
  position: absolute;
  inset: var(--taken-above, 0) var(--taken-right, 0) 0 0;
  z-index: 2;
  display: flex;
  flex-flow: column wrap;
  justify-content: center;
  gap: 1px 200vw;
  padding: 1.5px;
  overflow: clip;
  pointer-events: none;
}

.landmark :global(svg) { flex: 1 0 11px; width: 100%; min-height: 0; max-height: 32cqw }

/* A word that's too wide wraps below the empty ::before, which makes the label too tall to fit. */
.label { display: flex; flex-wrap: wrap; justify-content: center; row-gap: 100cqw; width: 100% }
.label::before { content: "" }

.label span {
  width: min(84cqw, 100%);
  min-width: min-content;
  font-size: clamp(10px, 16cqw, .75rem);
  font-weight: 600;
  line-height: 1;
  text-align: center;
  overflow-wrap: normal;
  -webkit-text-stroke: 3px var(--halo);
  paint-order: stroke;
}

@container square (width < 49.6px) {
  .label { display: none }
  .landmark :global(svg) { flex-basis: 0; max-height: 55cqw }
}

.key { display: flex; flex-wrap: wrap; justify-content: center; gap: .25rem 1rem; margin: 0; padding: 0; font-size: .8rem }
.key li { display: flex; align-items: center; gap: .3rem; margin: 0; overflow-wrap: anywhere }
.key li > :global(*) { flex: none }

.outline, .line-sample { border: 0 solid var(--foreground) }
.dashed { border-style: dotted; border-color: var(--own-line) }
.earlier { border-style: dashed; border-color: var(--earlier-line) }
.line-sample { flex: none; width: 33px; border-top-width: 3px }

.outline { position: absolute; inset: -1.5px; z-index: 1; pointer-events: none }
.north { border-top-width: var(--line, 3px) }
.east { border-right-width: var(--line, 3px) }
.south { border-bottom-width: var(--line, 3px) }
.west { border-left-width: var(--line, 3px) }

/* The other two lines run along the street, and this one just inside it, so that all three show where
   they share a side. Its edge sets it off from any shading, and a heart's rim shows in its gaps. */
.outline.earlier {
  --line: clamp(2px, 5cqw, 4px);
  --edge: drop-shadow(0 0 1px light-dark(white, black));
  inset: 0;
  filter: var(--edge) var(--edge) var(--edge);
}

.earlier.north { top: 2px }
.earlier.east { right: 2px }
.earlier.south { bottom: 2px }
.earlier.west { left: 2px }

.thumbnail { --line: 2px; width: min(100%, 12rem * var(--columns) / var(--rows)); margin-inline: auto; direction: ltr }
