.rigging { opacity: var(--rigging, 1); transition: opacity 0.3s }
.trapeze line { stroke: var(--ivory); stroke-width: 5; stroke-dasharray: 17 2 }
.trapeze circle { fill: var(--costume); stroke: var(--grout); stroke-width: 3 }

.net polyline { fill: none; stroke: #b9b29f; stroke-width: 3 }
.net polyline:first-child { stroke: var(--ivory); stroke-width: 8; stroke-dasharray: 17 2 }

/* A dash and its gap are 4 of the pathLength in troupe.stet. They're offset, since Chromium paints
   a blot if a dash starts just where two quarters of the circle meet. */
.spark { fill: none; stroke: #fff6d6; stroke-width: 80; stroke-dasharray: 0.7 3.3; stroke-dashoffset: -0.15 }

.outline { fill: none; stroke: var(--grout); stroke-linejoin: round }
