svg {
  display: block;
  width: 100%;
  overflow: visible;
  cursor: pointer;
  touch-action: none;
  user-select: none;
  -webkit-user-select: none;
  -webkit-tap-highlight-color: transparent;
}

.handle { cursor: grab }

/* The waves, the weeds and the fish stop with the clock. */
.stopped :global(*) { animation-play-state: paused !important }
