#border figcaption { position: static; translate: none; padding: 0; text-align: center; white-space: normal }
b { color: var(--gold); font-weight: 400 }

.bed { fill: #1d1722; stroke: #8a2f38; stroke-width: 3 }

.tile { fill: var(--gold); fill-opacity: 0.55; stroke: var(--grout); stroke-width: 1.4 }
.shade-1 { fill: var(--pale-gold) }
.shade-2 { fill: var(--deep-gold) }
.lit { fill-opacity: 1 }

.cursor { fill: white; stroke: white; stroke-width: 1.2 }
