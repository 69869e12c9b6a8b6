@import "stet/look";

@palette { color: #e9b949 }

:root {
  --gold: #f2c14e;
  --pale-gold: #ffe08a;
  --grout: #0d0f1a;
  --ivory: #f1e7d0;
  --font-heading: "Iowan Old Style", "Palatino Linotype", Palatino, Georgia, "Liberation Serif", serif;
  --thumb: 16px;
  --radius: 3px;
}

html, body, main.dark { background: var(--grout); color: var(--ivory) }

main {
  display: grid;
  grid-template: "header wall" auto "caption wall" auto "sliders wall" 1fr / 18.5rem minmax(0, 1fr);
  gap: 0.75rem 1.5rem;
  /* The mosaics are as wide as they can be while all three fit in the window. */
  max-width: max(64rem, 143dvh + 8.5rem);
  margin-inline: auto;
  padding: 1rem 1.25rem 0.5rem;
}

main > header { grid-area: header; font-family: var(--font-heading) }
main > header p { margin: 0.25rem 0 0; font-style: italic; line-height: 1.3; opacity: 0.8 }
h1 { margin: 0; color: var(--gold); font-size: 1.8rem; font-weight: 400; line-height: 1.1 }

/* The first title stands in the page's top margin, to leave the pictures their height. */
.wall { grid-area: wall; display: grid; gap: 0.25rem; align-content: start; margin-top: -0.8rem }

.mosaic { position: relative; margin: 0 }
.picture { grid-area: picture; position: relative }
.mosaic svg { display: block; width: 100% }
#border svg { height: 30px }
.mosaic figcaption {
  grid-area: title;
  padding: 0 0.25rem;
  font: small-caps 1rem/1.1 var(--font-heading);
  letter-spacing: 0.08em;
  white-space: nowrap;
}

.controls { grid-area: sliders; display: grid; gap: 0.75rem; align-content: start }

/* A gold tile has one of three shades, and brightens when the clock reaches it. */
.shade-0 { --leaf: #c0902a; &.lit { --leaf: #ffcf4d } }
.shade-1 { --leaf: #cda23e; &.lit { --leaf: #ffe796 } }
.shade-2 { --leaf: #b5821f; &.lit { --leaf: #f7bb35 } }

.galla { --costume: #ff9478 }
.teo { --costume: #7fdbe6 }

/* A slider's thumb is one more tile. */
input[type="range"] {
  height: 24px;
  min-height: 0;
  margin: 0;
  padding: 0;
  border-radius: 0;

  &::-webkit-slider-thumb { width: var(--thumb); height: var(--thumb); border-radius: 2px }
  &::-moz-range-thumb { box-sizing: border-box; width: var(--thumb); height: var(--thumb); border-radius: 2px }
}

@media (width < 56rem) {
  main { grid-template: "header" "caption" "wall" "sliders" / minmax(0, 1fr); padding: 0.75rem }
  .wall { gap: 0.4rem; margin-top: 0 }
  .mosaic { margin-inline: -0.75rem }
}

@media (width < 40rem) {
  .mosaic figcaption { font-size: 0.85rem; text-align: center }
}
