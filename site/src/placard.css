#placard {
  grid-area: caption;
  display: grid;
  grid-template-rows: 1fr auto;
  gap: 0.5rem;
  min-height: 15rem;
  padding: 0.75rem 0.85rem;
  border: 3px double #8a6a2a;
  background: #171725;
}

#placard > div { grid-area: 1 / 1 }
.unseen { visibility: hidden }

h2 { margin: 0; color: var(--gold); font: 1.4rem/1.2 var(--font-heading) }
p { margin: 0.35rem 0 0; font: 1.02rem/1.3 var(--font-heading) }

/* Room is kept for it, so that winning doesn't move a slider that's being dragged. */
.praise { visibility: hidden; color: var(--pale-gold); font-style: italic }
.earned { visibility: visible }

ul { display: flex; flex-wrap: wrap; gap: 0 0.65rem; margin: 0.5rem 0 0; padding: 0; list-style: none; font-size: 0.78rem }
li { margin: 0 }
li::before { content: ""; display: inline-block; width: 0.8em; height: 0.8em; margin-right: 0.3em; border: 1px solid }
.met { color: var(--gold) }
.met::before { background: var(--gold) }

nav { display: flex; align-items: center; gap: 0.4rem }
nav span { margin-left: auto; font-size: 0.8rem }

@media (width < 56rem) {
  #placard { min-height: 0 }
}
