.grid-form { display: grid; grid-template-columns: 1fr 1fr auto; gap: .5rem }
.grid-form > button { align-self: end }
@media (width < 18rem) { .grid-form { grid-template-columns: 1fr 1fr } }

/* A refusal comes after the button, and gets a line of its own. */
.grid-form > button ~ :global(*) { grid-column: 1 / -1 }

.names-heading { margin-top: 1rem }
.list { margin: 0 }
li p { overflow-wrap: anywhere }

.symbols { display: grid; grid-template-columns: 1fr 1fr; gap: .5rem }
.symbols label { display: flex; align-items: center; gap: .5rem }
