.tilework { stroke: var(--grout); stroke-linejoin: round }
.backdrop { position: absolute; will-change: transform }
