/* A map's colors are what it says, so it and its samples keep them in high-contrast mode. */
.squares, .swatch, .line-sample, .meaning-number { --ink: #b4451f; forced-color-adjust: none }

/* ## Ground
   Each kind has a plain color, and a deeper one for when it's ticked or shaded. A park or water then
   has a pattern too, for those who can't tell green from red. A tick or a shade gives it its --grain. */

.squares {
  display: grid;
  grid-template-columns: repeat(var(--columns), minmax(0, 1fr));
  padding: 3px;
  border: 1px solid var(--border);
  border-radius: 8px;
  background: light-dark(#fffdf8, #171412);
  color: var(--foreground);
  isolation: isolate;
  print-color-adjust: exact;
}

.square { --halo: var(--ground); container: square / inline-size; position: relative; aspect-ratio: 1 }

/* --curb is half the width of a street. */
.square, .heart::after { --curb: 5%; --corner: 9% }

[data-ground=block] { --ground: light-dark(#ece7dd, #2e2a26); --deep: var(--ink) }

[data-ground=park] { --ground: light-dark(#c6dfb4, #2c4428); --deep: light-dark(#1d6b1a, #24841f) }
[data-ground=park] > * { --pattern: radial-gradient(circle, var(--grain) 24%, transparent 30%) 0 0 / 33.33% 33.33% }

/* No street crosses the river, so it has no curb. A heart's rim keeps its own. */
[data-ground=water] { --ground: light-dark(#b5d9ec, #1f4358); --deep: light-dark(#0a5aa0, #0a70d1); --curb: 0; --corner: 0 }
[data-ground=water] > * { --pattern: radial-gradient(circle at top, transparent 52%, var(--grain) 56% 68%, transparent 72%) 0 0 / 50% 33.33% }

.square::before, .tick, .shade::before, .heart::after { position: absolute; inset: var(--curb); border-radius: var(--corner) }
.square::before { content: ""; background: var(--ground) }

/* ## Landmarks */

/* --taken-above and --taken-right keep the landmark off a count and a heart's number. A label that
   doesn't fit in the rest wraps to a second column, far out of sight, and is left to the key. */
.landmark {
  position: absolute;
  inset: var(--taken-above, 0) var(--taken-right, 0) 0 0;
  z-index: 2;
  display: flex;
  flex-flow: column wrap;
  justify-content: center;
  gap: 1px 200vw;
  padding: 1.5px;
  overflow: clip;
  pointer-events: none;
}

.landmark :global(svg) { flex: 1 0 11px; width: 100%; min-height: 0; max-height: 32cqw }

/* A word that's too wide wraps below the empty ::before, which makes the label too tall to fit. */
.label { display: flex; flex-wrap: wrap; justify-content: center; row-gap: 100cqw; width: 100% }
.label::before { content: "" }

.label span {
  width: min(84cqw, 100%);
  min-width: min-content;
  font-size: clamp(10px, 16cqw, .75rem);
  font-weight: 600;
  line-height: 1;
  text-align: center;
  overflow-wrap: normal;
  -webkit-text-stroke: 3px var(--halo);
  paint-order: stroke;
}

/* ## Ticks */

.tick { --grain: #0004; background: var(--pattern, none), var(--deep) }
.tick:not(.stray) ~ .landmark { --halo: var(--deep); color: white }

/* Ticks come in three colors, so each also has a check mark, in the corner that a landmark leaves free. */
.tick:not(.stray)::after {
  content: "";
  position: absolute;
  top: 7%;
  left: 12%;
  width: 10cqw;
  height: 18cqw;
  border: solid white;
  border-width: 0 max(1px, 3cqw) max(1px, 3cqw) 0;
  rotate: 45deg;
}

.tick.stray { background: repeating-linear-gradient(135deg, #e8a31799 0 5px, transparent 5px 10px) }

/* ## Shading */

/* There are at most ten meanings, since a rival has a tenth of the answers. None is green or blue,
   which are kept for parks and water. Shading with no meaning is gray. */
[data-zone], [data-meaning] { --hue: light-dark(#57534e, #7a736d); print-color-adjust: exact }
[data-meaning="1"] { --hue: var(--ink) }
[data-meaning="2"] { --hue: #6142b8 }
[data-meaning="3"] { --hue: #8a6200 }
[data-meaning="4"] { --hue: #a61e6b }
[data-meaning="5"] { --hue: light-dark(#5c3317, #94684a) }
[data-meaning="6"] { --hue: #d6247f }
[data-meaning="7"] { --hue: light-dark(#431a5e, #86689f) }
[data-meaning="8"] { --hue: #c8102e }
[data-meaning="9"] { --hue: light-dark(#741029, #a8566a) }
[data-meaning="10"] { --hue: #a32cc4 }

/* The shading jumps at one half, so that the core never fades into the fringe. */
[data-zone] { --fill: color-mix(in oklab, var(--hue) var(--strength), light-dark(#fff6ea, #2e2a26)) }
[data-zone=fringe] { --strength: calc(24% + var(--share) * .48) }
[data-zone=core] { --strength: calc(86% + var(--share) * .14) }

.shade { --grain: light-dark(#fff6, #fff3); --ground-strength: calc(10% + var(--strength) * .9); position: absolute; inset: 0 }
.shade[data-zone=core] { --grain: #0004 }
.shade::before { content: ""; background: var(--pattern, none), var(--fill) }

/* A park or water is shaded in its own color, whichever meaning it's in. */
:is([data-ground=park], [data-ground=water]) > .shade { --fill: color-mix(in oklab, var(--deep) var(--ground-strength), var(--ground)) }

.shade[data-zone=core], .shade[data-zone=core] ~ .landmark { color: white }
.shade[data-zone=core] ~ .landmark { --halo: #0005 }
.shade[data-zone=fringe] ~ .landmark { --halo: transparent }

/* A heart may be shaded faintly, or as a park or water, so it has a rim in its full color. */
.heart::after { content: ""; box-shadow: inset 0 0 0 var(--rim) var(--hue) }

/* ## Counts and hearts' numbers */

/* Each mark has its own part of a square. The count is at the top left, a heart's number at the top
   right, and the landmark below them. */
.shade, .shade ~ * {
  --rim: clamp(1.5px, 6cqw, 4px);
  --inside-rim: calc(5cqw + var(--rim));
  --count-size: clamp(8.8px, 17cqw, .8rem);
  --pin-size: clamp(11.2px, 27cqw, 19.2px);
}

/* A count moves left if four digits need that, and no line or pattern runs through it. */
.count {
  position: absolute;
  top: var(--inside-rim);
  left: min(var(--inside-rim) + 2.5cqw, 50% - 2ch);
  z-index: 2;
  background: var(--fill);
  font-size: var(--count-size);
  line-height: 1;
  font-variant-numeric: tabular-nums;
}

.shade:not(:empty) ~ .landmark {
  --taken-above: calc(var(--inside-rim) + var(--count-size));
  padding-block: .5px var(--inside-rim);
}

.heart:not(:empty) ~ .landmark { padding-inline: var(--inside-rim) }

.pin { position: absolute; top: 0; right: 0; z-index: 3; pointer-events: none }
.pin .meaning-number { width: var(--pin-size); min-width: 0; height: var(--pin-size); font-size: clamp(8.8px, 20cqw, 12.8px); box-shadow: 0 0 0 1px white }

.meaning-number {
  display: grid;
  flex: none;
  place-items: center;
  min-width: 1.6em;
  height: 1.6em;
  border-radius: 1em;
  background: var(--hue);
  color: white;
  font-size: .8rem;
  font-weight: 700;
  line-height: 1;
}

/* ## Small squares
   Under about 50px, a label at its least size, 10px, has too little room below its icon, so it's left
   to the key. The count may then need the whole top, so a heart's number moves down to where the label
   was, and the two changes have to come at the same width. That width is 3.1rem at the usual font size.
   It's in px because a phone's squares don't grow with larger text. */
@container square (width < 49.6px) {
  .label { display: none }
  .landmark :global(svg) { flex-basis: 0; max-height: 55cqw }
  .pin { inset: auto 1px 1px auto }
  .heart ~ .pin ~ .landmark { --taken-right: calc(var(--pin-size) + 1px); padding-right: 1px }
}

/* ## Outlines
   The line round a core or round ticks is solid. A thumbnail sets a thinner --line-width. */

[data-line] { border: 0 solid var(--foreground) }
[data-line=own_answer] { border-style: dotted; border-color: light-dark(#0a84ff, #ffd60a) }
[data-line=earlier_core] { border-style: dashed; border-color: light-dark(#d400c8, #00e5c3) }

.outline { position: absolute; inset: -1.5px; z-index: 1; pointer-events: none }
.north { border-top-width: var(--line-width, 3px) }
.east { border-right-width: var(--line-width, 3px) }
.south { border-bottom-width: var(--line-width, 3px) }
.west { border-left-width: var(--line-width, 3px) }

/* The other lines run along the street, and this one just inside it, so that all three show where they
   share a side. Its edge sets it off from any shading, and a heart's rim shows in its gaps. */
.outline[data-line=earlier_core] {
  --line-width: clamp(2px, 5cqw, 4px);
  --edge: drop-shadow(0 0 1px light-dark(white, black));
  inset: 0;
  filter: var(--edge) var(--edge) var(--edge);
}

.north[data-line=earlier_core] { top: 2px }
.east[data-line=earlier_core] { right: 2px }
.south[data-line=earlier_core] { bottom: 2px }
.west[data-line=earlier_core] { left: 2px }

/* ## Samples */

.swatch { --share: 30%; flex: none; width: 1.1rem; height: 1.1rem; border-radius: 3px; background: var(--fill) }
.swatch.lined { --share: 100%; border: 3px solid var(--foreground); border-radius: 0 }
.swatch.rimmed { box-shadow: inset 0 0 0 3px var(--hue) }
.line-sample { flex: none; width: 33px; border-top-width: 3px }
