import ./grip
import ./point { Frame, Point }

// A drawing in which time can be dragged. It reports where the pointer is in the drawing's own
// units: once to `on.grab` as it comes down, and to `on.pull` then and whenever it moves. `Page`
// hears the drag end.
pub view Scrubber(frame: Frame, label: Str, children: view(), on.grab: Point, on.pull: Point) {
  fn place_of(event: PointerEvent) -> Point {
    frame.point_at(event.x / event.width, event.y / event.height)
  }

  fn grab(event: PointerEvent) {
    // On a Mac, Control turns a press into a call for the menu.
    if event.button != 0 or event.ctrl { return }
    if not grip.take_hold(event.id) { return }
    on.grab(place_of(event))
    on.pull(place_of(event))
  }

  <svg
    class="scrubber"
    class.held={grip.is_held}
    viewBox={frame.view_box()}
    preserveAspectRatio="none"
    role="img"
    aria-label={label}
    on.pointerdown={grab(event)}
    on.pointermove={if grip.is_held_by(event.id) { on.pull(place_of(event)) }}
  >
    children()
  </svg>
}
