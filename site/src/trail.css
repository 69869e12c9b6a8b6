/* The dashes leave a joint at each end of a tile. They add up to its pathLength in trail.stet. */
line { stroke: var(--leaf); stroke-dasharray: 0 0.8 8.4 0.8 }

.gold { stroke-width: 28 }
.thin_gold, .pewter { stroke-width: 9 }
.pewter { stroke: #c3d3e6; stroke-opacity: 0.35 }
.pewter.lit { stroke-opacity: 0.65 }
