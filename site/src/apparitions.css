.apparition { fill: #eeeaff; fill-opacity: 0.85; stroke: #4a4f8c; stroke-width: 1.5; stroke-linejoin: round }

/* The dashes add up to 10, which is each tile's share of the pathLength in apparitions.stet. */
.track line { stroke: #e6e0ff; stroke-width: 14; stroke-opacity: 0.35; stroke-dasharray: 0 1.5 7 1.5 }
.track .lit { stroke-opacity: 0.5 }

/* A dash and its gap are 4 of the pathLength in apparitions.stet. They're offset, since Chromium
   paints a blot if a dash starts just where two quarters of the circle meet. */
.halo {
  fill: #e6e0ff38;
  stroke: #e6e0ffa0;
  stroke-width: 14;
  stroke-dasharray: 3.4 0.6;
  stroke-dashoffset: -0.3;
}

/* It stays as bold when the picture is small or has drawn back. */
.plumb-line { stroke: var(--costume); stroke-width: 2px; vector-effect: non-scaling-stroke }
