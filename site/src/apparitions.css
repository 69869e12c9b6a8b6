.apparition { opacity: 0.8 }

.track line { stroke: #e6e0ff; stroke-width: 14; stroke-opacity: 0.25; stroke-dasharray: 0 1.5 7 1.5 }
.track .lit { stroke-opacity: 0.45 }

/* It stays as bold when the picture is small or has drawn back. */
.plumb-line { stroke: var(--costume); stroke-width: 2px; vector-effect: non-scaling-stroke }
