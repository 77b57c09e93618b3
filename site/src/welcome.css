.welcome {
  display: grid;
  grid-template-columns: minmax(0, 1fr);
  align-content: center;
  gap: 1.5rem 4rem;
  max-width: 72rem;
  min-height: 100dvh;
  margin-inline: auto;
  padding: 2rem 16px;
}

h1 { font-size: clamp(2rem, 6vw, 3.25rem); line-height: 1.1 }
hgroup p { max-width: 38rem; margin-top: .5rem; font-size: 1.1rem }

.caption { display: flex; flex-wrap: wrap; justify-content: center; gap: .25rem 1.25rem; margin: .25rem 0 0; color: var(--muted-foreground) }
.caption > span { display: flex; align-items: center; gap: .4rem }

@media (width >= 60rem) {
  .welcome { grid-template-columns: minmax(0, 1fr) 22rem }
  .entrance { grid-area: 1 / 2 / span 2; align-self: center }
}
