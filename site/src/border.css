#border figcaption { padding: 0; text-align: center; white-space: normal }
b { color: var(--gold); font-weight: 400 }

.bed { fill: #1d1722; stroke: #8a2f38; stroke-width: 3 }

.tile { fill: var(--leaf); stroke: var(--grout); stroke-width: 1.4 }

.cursor { fill: white; stroke: white; stroke-width: 1.2 }
.aim { fill: #3a2f24; stroke: var(--ivory); stroke-width: 2; stroke-dasharray: 6 4 }
