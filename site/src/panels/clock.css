.clock { gap: 6px; padding: 8px }
.pair { display: grid; grid-template-columns: 1fr 1fr; gap: 8px }
button { min-height: 38px; padding: 0 6px; white-space: nowrap }
.slow[aria-pressed="true"] { background: var(--cream); color: var(--night) }

p { color: var(--faint); font-size: 0.93rem; text-align: center }

.slider { display: grid; grid-template-columns: 1fr auto; align-items: baseline; padding-inline: 4px }
.moment { grid-column: span 2; width: 100%; height: 40px; margin: -8px 0 }
#when { color: var(--faint); font-size: 0.87rem; font-variant-numeric: tabular-nums }
.past #when { color: var(--gold); font-weight: 700 }

.steps { display: flex; gap: 6px }
.steps button { flex: auto }
.replay { min-width: 8.5em }

/* The marks stand above the track, which the thumb's middle travels all but 8px of at each end. */
.marks { grid-column: span 2; position: relative; height: 10px; margin: 2px 8px -4px; pointer-events: none }
.mark { position: absolute; bottom: 0; width: 3px; height: 7px; margin-left: -1.5px; border-radius: 2px; background: var(--tint, var(--cream)) }
.mark.visited { z-index: 1; height: 12px; box-shadow: 0 0 0 1px var(--cream) }

/* There's room for most stories, so that what's below keeps still. */
#story { min-height: 4lh; padding-inline: 4px; line-height: 1.35; text-align: start }
#story small { color: var(--gold); font-weight: 700; white-space: nowrap }
#story span { color: var(--cream) }
