/* Each has a row to itself, with room for the longest figure, so no change of words moves anything. */
dl { display: grid; grid-template-columns: auto 1fr; gap: 0 1rem; margin: 0 }
dl > div { display: grid; grid-column: 1 / -1; grid-template-columns: subgrid; align-items: baseline; height: 1.625rem }
dt { color: var(--costume, var(--ivory)); font-size: 0.8rem }
dd { margin: 0; font: 1.2rem/1.625rem var(--font-heading); white-space: nowrap }

.brush { color: var(--gold) }
.miss { font-style: italic; opacity: 0.6 }

button {
  color: inherit;
  font: inherit;
  font-style: italic;
  text-decoration: underline 1px var(--costume);
  text-underline-offset: 0.2em;
  outline-offset: 0;
}
button:hover { color: var(--costume) }
