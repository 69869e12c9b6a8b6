@import "stet/look";

@palette { color: #e9b949 }

:root {
  --gold: #f2c14e;
  --pale-gold: #ffe08a;
  --deep-gold: #e0a52f;
  --grout: #0d0f1a;
  --ivory: #f1e7d0;
  --font-heading: "Iowan Old Style", "Palatino Linotype", Palatino, Georgia, "Liberation Serif", serif;
  --radius: 3px;
}

html, body, main.dark { background: var(--grout); color: var(--ivory) }

main {
  display: grid;
  grid-template: "header wall" auto "caption wall" auto "sliders wall" 1fr / 18.5rem minmax(0, 1fr);
  gap: 0.75rem 1.5rem;
  /* The mosaics are as wide as they can be while all three fit in the window. */
  max-width: max(64rem, 143dvh + 8.5rem);
  margin-inline: auto;
  padding: 1rem 1.25rem 0.5rem;
}

main > header { grid-area: header; font-family: var(--font-heading) }
main > header p { margin: 0.25rem 0 0; font-style: italic; line-height: 1.3; opacity: 0.8 }
h1 { margin: 0; color: var(--gold); font-size: 1.8rem; font-weight: 400; line-height: 1.1 }

.wall { grid-area: wall; display: grid; gap: 0.4rem; align-content: start }

.mosaic { position: relative; margin: 0 }
.mosaic svg { display: block; width: 100% }
