svg { display: block; width: 100%; border-radius: 10px; background: linear-gradient(#15506f, #112f55) }

.float-line path { stroke: var(--gold); stroke-width: 0.9; stroke-dasharray: 2 1.4 }
.float-line text { fill: var(--gold); font-size: 7.5px; text-anchor: middle }

.stand, .beam { fill: none; stroke: #b9854a; stroke-width: 5; stroke-linecap: round }
.beam { stroke: #e5b36a; stroke-width: 4 }
.pivot, .pan { fill: #e5b36a }
.strings { fill: none; stroke: #e5b36a; opacity: 0.6 }
.marble { fill: var(--tint); stroke: #fff8 }
.poured { fill: #43b8dc }
.beaker { fill: none; stroke: #d5f3f8; stroke-width: 2; stroke-linecap: round; stroke-linejoin: round }

dl { display: grid; grid-template-columns: 94fr 96fr 118fr; gap: 0; margin: -4px 0 0; text-align: center }
dl div { display: flex; flex-direction: column-reverse; justify-content: flex-end; line-height: 1.25 }
dl div:nth-child(2) { padding-left: 26% }
dt { color: var(--faint); font-size: 0.8rem; font-weight: 400; white-space: nowrap }
dd { margin: 0; color: var(--cream); font-weight: 700; font-variant-numeric: tabular-nums; white-space: nowrap }

.glance { display: none }

@media (max-width: 639px) {
  .glance { position: absolute; top: 44px; right: 0; display: grid; gap: 6px; width: var(--glance-width); text-align: center }
  .glance > b { display: grid; align-content: end; min-height: 2lh; color: var(--tint); font-size: 0.9rem; line-height: 1.2 }
  .glance dl { grid-template-columns: 1fr; gap: 6px; margin: 0 }
  .glance dl div { padding: 0 }
  .glance dt { white-space: normal }
}
