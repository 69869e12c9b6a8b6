dl { display: grid; grid-template-columns: 5fr 3fr 3fr; gap: 0.5rem; margin: 0 }
dt { color: var(--costume, var(--ivory)); font-size: 0.8rem }
dd { margin: 0; font: 1.2rem/1.2 var(--font-heading) }

.brush { color: var(--gold) }
.miss { font-style: italic; opacity: 0.6 }
