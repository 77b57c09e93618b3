.meanings { display: grid; gap: .35rem }
.meanings button { justify-content: start; height: auto; padding-block: .45rem; text-align: start; white-space: normal; overflow-wrap: anywhere }
.meanings button[aria-pressed=true] { box-shadow: inset 0 0 0 2px var(--foreground) }
.belonging { margin: 0 }
.comparison { margin: 0; overflow-wrap: anywhere }

.legend { display: block; margin: 0 }
.legend dt { display: flex; align-items: center; gap: .5rem; color: var(--foreground); font-weight: 600 }
.legend dd { margin: 0 0 .6rem 1.6rem; color: var(--muted-foreground) }
.legend dd:last-child { margin-bottom: 0 }
.line-name { display: flex; align-items: center; gap: .5rem }

.list li { min-height: 0; padding-block: .4rem }
.list li > :global(svg) { align-self: center; margin: 0 }
