.scope { width: 100%; border: 4px solid #262a2e; border-radius: 50%; background: linear-gradient(#b9dcf2 15%, #cfe0c0 50%, #86a95c) }

.rod { transition: filter 0.25s }
.blurred { filter: blur(2.5px) }
.face { fill: #fffefa }
.block { fill: #1b1e21 }
.odd { fill: #c62828 }
text { font-weight: 700; text-anchor: end }

.reticle { stroke: black; stroke-width: 1 }
.middle { fill: #17753c; stroke: #17753c }
.astray { fill: #e0001b; stroke: #e0001b; stroke-width: 1.5 }
