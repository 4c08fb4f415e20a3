.profile { display: block; width: 100%; border: 1px solid var(--rule); border-radius: 12px; background: linear-gradient(var(--sky), var(--leaf)) }

text { fill: var(--foreground); font-size: 11.5px }

.earth { fill: var(--earth) }
.route { fill: none; stroke: #6c9140; stroke-width: 3; stroke-linejoin: round }
.grid-line line { stroke: var(--foreground); opacity: 0.09 }
.grid-line text { fill: var(--muted-foreground); font-size: 10.5px }

.sight { stroke-width: 1.5; stroke-dasharray: 5 3 }
.back { stroke: var(--back) }
.fore { stroke: var(--fore) }

.rod { stroke: #c62828; stroke-width: 5 }
.rod-bands { stroke: white; stroke-width: 3; stroke-dasharray: 6 }
.tripod { fill: none; stroke: #a1702f; stroke-width: 1.8; stroke-linejoin: round }
.telescope { fill: var(--yellow); stroke: #262a2e; stroke-width: 1.3 }

.station { font-weight: 600; text-anchor: middle }
.station line { stroke: var(--foreground); stroke-dasharray: 1 3; opacity: 0.5 }
.station path { fill: var(--foreground) }
.figure { font: 400 11px var(--figures) }
.final { fill: var(--good); font-weight: 700 }
