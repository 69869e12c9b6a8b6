.pale-rings { position: absolute; fill: none; will-change: transform }
.mortar { stroke: var(--grout) }
.jade { stroke: hsl(160 45% 23%) }
.light-jade { stroke: hsl(160 45% 28%) }
