svg {
  display: block;
  width: 100%;
  overflow: visible;
  cursor: pointer;
  touch-action: none;
  user-select: none;
  -webkit-user-select: none;
  -webkit-tap-highlight-color: transparent;
}

.handle { cursor: grab }

/* The waves, the weeds and the fish stop with the clock, and no light lingers from another moment. */
.stopped :global(*) { animation-play-state: paused !important; transition: none !important }

/* The past looks like an old photograph. */
.past { filter: sepia(0.45) }
.past :global(.glass) { stroke: var(--gold); stroke-opacity: 1 }
