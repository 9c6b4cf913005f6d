.clock { gap: 6px; padding: 8px }
.pair { display: grid; grid-template-columns: 1fr 1fr; gap: 8px }
button { min-height: 38px; padding: 0 6px; white-space: nowrap }
.slow[aria-pressed="true"] { background: var(--cream); color: var(--night) }
