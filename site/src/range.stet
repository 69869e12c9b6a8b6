import ./show

// The browser's slider, which holds the clock while a pointer is on it, as a mosaic does. The
// browser sets it as soon as a finger lands, before it knows whether that's a scroll.
pub view Range(reading: Int, on.slide: Int, ...input) {
  <input
    type="range"
    ...
    value={reading}
    on.input={on.slide(value)}
    on.pointerdown={if event.button == 0 { _ = show.take_hold(event.id) }}
    on.pointerup={show.let_go(event.id)}
    on.lostpointercapture={show.let_go(event.id)}
    on.pointercancel={show.put_back(event.id)}
  />
}
