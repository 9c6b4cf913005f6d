.skyline { fill: #0d2c54; opacity: 0.45 }
.pavement { fill: #33577c }
.cobbles { stroke: #456c92; stroke-width: 4; stroke-linecap: round; stroke-dasharray: 11 8 }
.curb { fill: #142c4c }

.inn { --wall: #e3c79a; --roof: #8a4d3b }
.post_office { --wall: #cf7a68; --roof: #55507d }
.town_hall { --wall: #ddd3bd; --roof: #4da593 }
.belfry { --wall: #b7a7c9; --roof: #a85560 }
.bakery { --wall: #e9a7a8; --roof: #b24a52 }
.park { --wall: #58b57a; --roof: #6d5a52 }

/* A building's colors are drowned in blue until its ornament is home. */
.building { --color: 30% }
.building.lit { --color: 72% }
.building *, .glow { transition: fill 1.2s, stroke 1.2s, opacity 1.2s }

.wall { fill: color-mix(in srgb, var(--wall) var(--color), #123a68) }
.roof { fill: color-mix(in srgb, var(--roof) var(--color), #0d2548) }
.beam, .trunk, .railings { fill: none; stroke: color-mix(in srgb, var(--roof) var(--color), #0d2548); stroke-width: 2.2 }
.trunk { stroke-width: 6 }
.railings { stroke-width: 24; stroke-dasharray: 2 6 }
.stripes { stroke: color-mix(in srgb, #fff var(--color), #123a68); stroke-width: 12; stroke-dasharray: 6 }
.flag { fill: color-mix(in srgb, #ff6b5e var(--color), #3a5a88) }
.door, .window { fill: #10264a }
.lit .window { fill: #ffe28a; stroke: #7a4b2c }
.lamps { fill: none; stroke: #10264a; stroke-width: 5; stroke-linecap: round; stroke-dasharray: 0 10 }
.lit .lamps { stroke: #ffe28a }
.glow { opacity: 0 }
.glow.lit { opacity: 1 }
.sign { fill: #10264a; stroke: #7f9dc0; stroke-width: 1.5 }
.lit .sign { stroke: var(--gold) }

/* A building steps back for a team that's in front of it. */
.building.occupied { --color: 14% }
.building.occupied.lit { --color: 48% }

text { fill: #b4cae2; font: italic 13px var(--font-heading); text-anchor: middle }
.lit text { fill: var(--gold) }

.weed {
  fill: none;
  stroke: #2f9c86;
  stroke-width: 3;
  stroke-linecap: round;
  animation: sway 3s ease-in-out infinite alternate;
}

.fish { fill: #9be3ea; opacity: 0.25; animation: swim 38s -12s linear infinite }

@keyframes sway { from { transform: skewX(-8deg) } to { transform: skewX(8deg) } }
@keyframes swim { from { transform: translate(90px, 0) } to { transform: translate(600px, -40px) } }

@media (prefers-reduced-motion: reduce) {
  .weed, .fish { animation: none }
}
