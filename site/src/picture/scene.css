svg {
  display: block;
  width: 100%;
  overflow: visible;
  cursor: pointer;
  touch-action: none;
  user-select: none;
  -webkit-user-select: none;
  -webkit-tap-highlight-color: transparent;
}

.handle { cursor: grab }
