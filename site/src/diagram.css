[data-meaning] { --hue: #57534e; print-color-adjust: exact }
[data-meaning="1"] { --hue: var(--ink) }
[data-meaning="2"] { --hue: #6142b8 }
[data-meaning="3"] { --hue: #096b64 }
[data-meaning="4"] { --hue: #a61e6b }

/* The shading jumps at one half, so that the core never fades into the fringe. */
[data-zone] { background: color-mix(in oklab, var(--hue) var(--strength), light-dark(#fff6ea, #2e2a26)) }
[data-zone=fringe] { --strength: calc(16% + var(--share) * .64) }
[data-zone=core] { --strength: calc(64% + var(--share) * .36) }
.shade[data-zone=core], .shade[data-zone=core] ~ :global(.landmark) { color: white }
.shade[data-zone=core] ~ :global(.landmark) { --halo: #0005 }
.shade[data-zone=fringe] ~ :global(.landmark) { --halo: transparent }

.shade {
  position: absolute;
  inset: var(--curb);
  padding: 3cqw 5cqw;
  border-radius: 9%;
  font-size: clamp(.55rem, 17cqw, .8rem);
  line-height: 1;
  font-variant-numeric: tabular-nums;
}

.swatch { --share: 30%; flex: none; width: 1.1rem; height: 1.1rem; border-radius: 3px }
.swatch[data-zone=core] { --share: 100% }

.meaning-number {
  display: grid;
  flex: none;
  place-items: center;
  min-width: 1.6em;
  height: 1.6em;
  border-radius: 1em;
  background: var(--hue);
  color: white;
  font-size: .8rem;
  font-weight: 700;
  line-height: 1;
}
