.headroom { fill: #9fe3f0; opacity: 0.07 }
.wave { fill: #1f93a8; animation: roll 4s linear infinite }
.wave.far { fill: #6fd3dc; animation-duration: 6.5s; animation-direction: reverse }
.glass { fill: none; stroke: #b6eaf2; stroke-width: 4; stroke-opacity: 0.7; stroke-linejoin: round }
.shine { fill: none; stroke: #fff; stroke-width: 5; stroke-linecap: round; opacity: 0.25 }
.lip { fill: #9ed3de }
.cork { fill: #c9955c }
.pores { stroke: #93643a; stroke-width: 2.5; stroke-linecap: round }

.ruler path { stroke: var(--faint); stroke-width: 1.5 }
.ruler text { fill: var(--faint); font-size: 14px }

.shadow { fill: #000; opacity: 0.35 }
.feet { fill: #5e3520 }
.copper { fill: #9a5632 }
.rim { fill: #cd8450 }
.vents { stroke: #3a2016; stroke-width: 14; stroke-dasharray: 7 11.5 }
.vents.lit { stroke: #ffd35c }

.palm { fill: #e9b48c }
.finger { fill: none; stroke: #e9b48c; stroke-width: 17; stroke-linecap: round }
.crease { fill: none; stroke: #c98d66; stroke-width: 2; stroke-linecap: round }
.cuff { fill: #f3e3c3 }

@media (max-width: 639px) {
  .ruler text { font-size: 16px }
}

@keyframes roll { to { transform: translateX(90px) } }

@media (prefers-reduced-motion: reduce) {
  .wave { animation: none }
}
