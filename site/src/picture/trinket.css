.trinket { stroke-linecap: round; stroke-linejoin: round }
.ring { fill: none; stroke: #f3dfae; stroke-width: 1.8 }
.line { fill: none }
