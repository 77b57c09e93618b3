/* There are at most ten meanings, since a rival has a tenth of the answers. None is green or blue,
   which are kept for parks and water. */
[data-meaning] { --hue: light-dark(#57534e, #7a736d); print-color-adjust: exact }
[data-meaning="1"] { --hue: var(--ink) }
[data-meaning="2"] { --hue: #6142b8 }
[data-meaning="3"] { --hue: #8a6200 }
[data-meaning="4"] { --hue: #a61e6b }
[data-meaning="5"] { --hue: light-dark(#5c3317, #94684a) }
[data-meaning="6"] { --hue: #d6247f }
[data-meaning="7"] { --hue: light-dark(#431a5e, #86689f) }
[data-meaning="8"] { --hue: #c8102e }
[data-meaning="9"] { --hue: light-dark(#741029, #a8566a) }
[data-meaning="10"] { --hue: #a32cc4 }

/* The shading jumps at one half, so that the core never fades into the fringe. */
[data-zone] { --fill: color-mix(in oklab, var(--hue) var(--strength), light-dark(#fff6ea, #2e2a26)) }
[data-zone=fringe] { --strength: calc(24% + var(--share) * .48) }
[data-zone=core] { --strength: calc(86% + var(--share) * .14) }

/* A park or water is shaded in its own color, which style.css gives with its pattern. */
.shade { --grain: light-dark(#fff6, #fff3); --ground-strength: calc(10% + var(--strength) * .9) }
.shade[data-zone=core] { --grain: #0004 }
:global(:is([data-ground=park], [data-ground=water])) > .shade { --fill: color-mix(in oklab, var(--deep) var(--ground-strength), var(--ground)) }

.shade[data-zone=core], .shade[data-zone=core] ~ :global(.landmark) { color: white }
.shade[data-zone=core] ~ :global(.landmark) { --halo: #0005 }
.shade[data-zone=fringe] ~ :global(.landmark) { --halo: transparent }

/* Each mark has its own part of a square. The count is at the top left, a heart's number at the top
   right, and the landmark below them. */
.shade, .shade ~ :global(*) {
  --rim: clamp(1.5px, 6cqw, 4px);
  --inside-rim: calc(5cqw + var(--rim));
  --count-size: clamp(8.8px, 17cqw, .8rem);
  --pin-size: clamp(11.2px, 27cqw, 19.2px);
}

.shade { position: absolute; inset: 0 }
.shade::before, .heart::after { content: ""; position: absolute; inset: var(--curb); border-radius: 9% }
.shade::before { background: var(--pattern, none), var(--fill) }

/* No street crosses the river. */
:global([data-ground=water]) > .shade::before { inset: 0; border-radius: 0 }

/* A heart may be shaded faintly, or as a park or water, so it has a rim in its full color. */
.heart::after { box-shadow: inset 0 0 0 var(--rim) var(--hue) }

/* It moves left if four digits need that, and no line or pattern runs through it. */
.count {
  position: absolute;
  top: var(--inside-rim);
  left: min(var(--inside-rim) + 2.5cqw, 50% - 2ch);
  z-index: 2;
  background: var(--fill);
  font-size: var(--count-size);
  line-height: 1;
  font-variant-numeric: tabular-nums;
}

.shade:not(:empty) ~ :global(.landmark) {
  --taken-above: calc(var(--inside-rim) + var(--count-size));
  padding-block: .5px var(--inside-rim);
}

.heart:not(:empty) ~ :global(.landmark) { padding-inline: var(--inside-rim) }

.pin { position: absolute; top: 0; right: 0; z-index: 3; pointer-events: none }
.pin .meaning-number { width: var(--pin-size); min-width: 0; height: var(--pin-size); font-size: clamp(8.8px, 20cqw, 12.8px); box-shadow: 0 0 0 1px white }

/* On a small square the count needs the whole top, so the number goes beside the icon. */
@container square (width < 49.6px) {
  .pin { inset: auto 1px 1px auto }
  .heart ~ .pin ~ :global(.landmark) { --taken-right: calc(var(--pin-size) + 1px); padding-right: 1px }
}

.swatch { --share: 30%; flex: none; width: 1.1rem; height: 1.1rem; border-radius: 3px; background: var(--fill) }
.swatch.lined { --share: 100%; border: 3px solid var(--foreground); border-radius: 0 }
.swatch.rimmed { box-shadow: inset 0 0 0 3px var(--hue) }

.meaning-number {
  display: grid;
  flex: none;
  place-items: center;
  min-width: 1.6em;
  height: 1.6em;
  border-radius: 1em;
  background: var(--hue);
  color: white;
  font-size: .8rem;
  font-weight: 700;
  line-height: 1;
}
