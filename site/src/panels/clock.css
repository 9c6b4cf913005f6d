.clock { gap: 6px; padding: 8px }
.pair { display: grid; grid-template-columns: 1fr 1fr; gap: 8px }
button { min-height: 38px; padding: 0 6px; white-space: nowrap }
.slow[aria-pressed="true"] { background: var(--cream); color: var(--night) }

p { color: var(--faint); font-size: 0.93rem; text-align: center }

.slider { display: grid; grid-template-columns: 1fr auto; align-items: baseline; padding-inline: 4px }
.slider input { grid-column: span 2; width: 100%; margin: 0 }
#when { color: var(--faint); font-size: 0.87rem; font-variant-numeric: tabular-nums }
.past #when { color: var(--gold); font-weight: 700 }

.steps { display: flex; gap: 6px }
.steps button { flex: auto }
