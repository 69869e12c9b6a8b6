import ./point { Frame }

const spacing = 200

// A pale ring at every second meter from the viewer, to show the scale. Their tiles are dashes,
// since cutting them by hand for each routine would slow the sliders.
pub view PaleRings(frame: Frame, tile_size: F64) {
  live count = frame.point_at(0.0, 0.0).length().to_int_clamped() / spacing
  live circles = List
    .filled_by(@count, i => arcs(F64((i + 1) * spacing), frame.height / 2.0 + tile_size))
    .join(" ")

  (tile, joint) = (0.87 * tile_size, 0.13 * tile_size)
  two_skipped = joint + 2.0 * tile_size

  <svg class="pale-rings" viewBox={frame.view_box()} stroke-width={tile} aria-hidden="true">
    <path class="mortar" d={@circles} stroke-width={tile + 2.0 * joint}/>
    <path class="jade" d={@circles} stroke-dasharray="{tile} {joint}"/>
    <path
      class="light-jade"
      d={@circles}
      stroke-dasharray="{tile} {joint} {tile} {two_skipped} {tile} {two_skipped}"
    />
  </svg>
}

// The two sides of a circle, as far up and down as this. A browser spends time even on dashes that
// are out of the picture.
fn arcs(radius: F64, up: F64) -> Text {
  y = min(radius, up)
  x = (radius * radius - y * y).sqrt()
  arc = "A{radius},{radius} 0 0 0"
  "M{x},{y} {arc} {x},{-y} M{-x},{-y} {arc} {-x},{y}"
}
