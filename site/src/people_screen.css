.person { flex-basis: 16rem }
.person p { display: flex; flex-wrap: wrap; align-items: center; gap: .25rem .5rem; margin: .15rem 0 }

/* Anyone can choose any name, so it's kept to its own lines, even if it has a stack of accents. */
.name { display: block; width: fit-content; overflow: clip; font-weight: 600 }

/* The frame and the type tell it from a name that has an address in it. */
.address { padding-inline: .35rem; border: 1px solid var(--muted-foreground); border-radius: 4px; font-family: ui-monospace, monospace; font-variant-ligatures: none }
