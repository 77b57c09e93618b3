button {
  position: absolute;
  inset: 0;
  z-index: 3;
  width: 100%;
  height: 100%;
  min-height: 0;
  padding: 0;
  border: 0;
  border-radius: 10%;
  background: none;
  cursor: pointer;
  touch-action: pinch-zoom;
}

@media (hover: hover) {
  button:hover { box-shadow: inset 0 0 0 2px var(--primary) }
}
