.string { stroke: var(--pale-gold); stroke-width: 2; opacity: 0.55 }

/* The line can be anywhere in the picture, so the writing has a row of its own. That has room for
   two lines, so that a longer inscription doesn't move a picture that's being dragged. */
#traveler {
  container-type: inline-size;
  display: grid;
  grid-template: "title sight button" minmax(1.85rem, auto) "picture picture picture" / 8.75rem minmax(0, 1fr) auto;
  align-items: center;
}

#sight { grid-area: sight; margin: 0 0.5rem; font: italic 0.9rem/1 var(--font-heading); text-align: center }
.weightless #sight { color: var(--pale-gold) }
button { grid-area: button; margin: 0 }

@container (width >= 50rem) {
  #sight { font-size: 1rem }
}

/* While both fall, the tent fades, and there is only the other. */
.weightless { --rigging: 0.3 }

.out-of-sight { fill: var(--costume); font: 38px var(--font-heading); text-anchor: middle }
.out-of-sight text { dominant-baseline: central }

@media (width < 40rem) {
  #traveler { grid-template: "title title" 1.2rem "picture picture" "sight button" minmax(2.3rem, auto) / minmax(0, 1fr) auto }
  #sight { margin-left: 0.75rem; font-size: 0.85rem; line-height: 1.1; text-align: start }
  button { margin-right: 0.75rem }
}

/* On the narrowest phones, the longest inscription takes three lines. */
@media (width < 22.5rem) {
  #sight { height: 3.3em; align-content: center }
}
