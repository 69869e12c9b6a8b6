import ./point { Frame, Point }
import ./show

data Grip { pointer: Int, time_before: F64, was_playing: Bool }

// There's one clock, so one pointer holds it at a time, whichever drawing that's on.
var grip: Grip? = none

// A drawing in which time can be dragged. It reports where the pointer is in the drawing's own
// units: once to `on.grab` as it comes down, and to `on.pull` then and whenever it moves.
pub view Scrubber(frame: Frame, label: Str, children: view(), on.grab: Point, on.pull: Point) {
  fn place_of(event: PointerEvent) -> Point {
    frame.point_at(event.x / event.width, event.y / event.height)
  }

  fn grab(event: PointerEvent) {
    // On a Mac, Control turns a press into a call for the menu.
    if event.button != 0 or event.ctrl { return }
    if @grip is some(held) and held.pointer != event.id { return }
    @grip = Grip { pointer: event.id, time_before: show.time, was_playing: show.is_playing }
    on.grab(place_of(event))
    on.pull(place_of(event))
  }

  // The browser cancels a touch that turns out to be a scroll, and scrolling shouldn't move time.
  fn cancel(event: PointerEvent) {
    if @grip is some(held) and held.pointer == event.id {
      show.seek(held.time_before)
      if held.was_playing { show.play() }
      @grip = none
    }
  }

  <svg
    class="scrubber"
    class.held={@grip is not none}
    viewBox={frame.view_box()}
    preserveAspectRatio="none"
    role="img"
    aria-label={label}
    on.pointerdown={grab(event)}
    on.pointermove={if @grip?.pointer == event.id { on.pull(place_of(event)) }}
    on.pointerup={if @grip?.pointer == event.id { @grip = none }}
    on.lostpointercapture={if @grip?.pointer == event.id { @grip = none }}
    on.pointercancel={cancel(event)}
  >
    children()
  </svg>
}
