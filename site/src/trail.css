/* The dashes leave a joint at each end of a tile. */
line { stroke-dasharray: 0 0.9 8.2 0.9 }

.gold { stroke: var(--gold); stroke-width: 26; stroke-opacity: 0.5 }
.gold.shade-1 { stroke: var(--pale-gold) }
.gold.shade-2 { stroke: var(--deep-gold) }
.bronze { stroke: #c98f2e; stroke-width: 18; stroke-opacity: 0.5 }
.pewter { stroke: #c3d3e6; stroke-width: 9; stroke-opacity: 0.25 }

.lit { stroke-opacity: 1 }
.pewter.lit { stroke-opacity: 0.6 }
