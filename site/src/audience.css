/* A ghost can be anywhere in the picture, so the writing has a row of its own. The inscription is
   sized to stay on one line, so that nothing moves when it changes, or comes and goes. */
#audience {
  container-type: inline-size;
  display: grid;
  grid-template: "title fall" 1.25rem "picture picture" / auto minmax(0, 1fr);
  align-items: center;
}

#fall {
  grid-area: fall;
  margin: 0;
  font: italic min(1rem, (100cqi - 12rem) / 27) / 1 var(--font-heading);
  text-align: center;
  white-space: nowrap;
}

.shared { color: var(--pale-gold) }

.tent { background: var(--grout); transform-origin: bottom }

@media (width < 40rem) {
  #audience { grid-template: "title" 1.2rem "picture" "fall" 1.2rem / minmax(0, 1fr) }
  #fall { font-size: min(0.85rem, 100cqi / 27) }
}
