text { font-size: 13px; font-weight: 700; text-anchor: middle }

.no-return { pointer-events: none }
.no-return path { fill: none; stroke: var(--tint); stroke-width: 2.5; stroke-dasharray: 6 4 }
.no-return .arrow { stroke-width: 2; stroke-dasharray: none }
.no-return text { fill: var(--cream); stroke: #0e2f5c; stroke-width: 3; paint-order: stroke }

.name-tag { fill: var(--tint) }
.lane { fill: #fff; opacity: 0.13 }
.plaque { fill: var(--cream) }
.plaque.past { fill: var(--gold) }
#label { fill: var(--night); font-size: 15px }
.outline { opacity: 0.75; cursor: grabbing }

@media (max-width: 639px) {
  .name-tag, .no-return text { font-size: 16px }
}
