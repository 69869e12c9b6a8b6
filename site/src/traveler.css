.string { stroke: var(--pale-gold); stroke-width: 2; opacity: 0.55 }

#sight, button { position: absolute; margin: 0 }
#sight { inset: auto 0.9rem 0.9rem auto; pointer-events: none; padding: 0.1rem 0.5rem; background: var(--plaque); font: italic 1rem var(--font-heading) }
.weightless #sight { color: var(--pale-gold) }
button { inset: 0.9rem 0.9rem auto auto }

/* While both fall, the tent fades, and there is only the other. */
.weightless { --rigging: 0.3 }

.out-of-sight { fill: var(--costume); font: 38px var(--font-heading); text-anchor: middle }
.out-of-sight text { dominant-baseline: central }

@media (width < 40rem) {
  #traveler { padding-bottom: 2.3rem }
  #sight { inset: auto 8.5rem 0 0.25rem; height: 2.2rem; align-content: center; font-size: 0.85rem; line-height: 1.1 }
  button { inset: auto 0.75rem 0.1rem auto }
}
