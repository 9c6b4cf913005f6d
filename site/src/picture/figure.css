.figure { stroke-linecap: round; stroke-linejoin: round }
.wire { fill: none; stroke: #f3dfae; stroke-width: 1.8 }
.limb { fill: none; stroke: var(--tint); stroke-width: 4.5 }
.belly { fill: color-mix(in srgb, var(--tint) 22%, #11607c); stroke: var(--tint); stroke-width: 2.6 }
.air { fill: #f4fdff }
.head { fill: var(--tint) }
.face { fill: #fff7e8 }
.eyes { stroke: #23304a; stroke-width: 2 }
.mouth { fill: none; stroke: #23304a; stroke-width: 1.1 }
.gleam { fill: none; stroke: #fff; stroke-width: 1.6; opacity: 0.4 }
