import ./grip

// The browser's slider, which holds the clock while a pointer is on it, as a mosaic does. The
// browser sets it as soon as a finger lands, before it knows whether that's a scroll. `Page` hears
// the drag end.
pub view Range(reading: Int, on.slide: Int, ...input) {
  <input
    type="range"
    ...
    value={reading}
    on.input={on.slide(value)}
    on.pointerdown={if event.button == 0 { _ = grip.take_hold(event.id) }}
  />
}
