import test_tabs { BrowserTab, css, open_tab }
import ./driving { open_with_ghosts, open_worked_example }
import ./reading {
  expect_no_overlaps, is_at_cm_down, is_at_meters_up, last_instant, number, shift, tile_start,
  view_box,
}

with test_tabs

fn drawn_at(tab: BrowserTab, name: Str) -> Point {
  shift(tab, "#traveler .world") + shift(tab, "#traveler .flyer.{name}")
}

fn shown(tab: BrowserTab) -> Frame { view_box(tab, "#traveler .scrubber") }

// How far the tile for an instant lies from the string.
fn off_the_string(tab: BrowserTab, instant: Int) -> F64 {
  from_the_string(tab, tile_start(tab, "#traveler .trail", instant))
}

fn from_the_string(tab: BrowserTab, point: Point) -> F64 {
  from = Point(number(tab, ".string", "x1"), number(tab, ".string", "y1"))
  along = Point(number(tab, ".string", "x2"), number(tab, ".string", "y2")) - from
  offset = point - from
  (along.x * offset.y - along.y * offset.x).abs() / along.length()
}

test "whoever it travels with stays in the middle, and the other goes by on the tiles" {
  tab = open_worked_example()
  tab.type("Time", "115")
  expect is_at_cm_down(drawn_at(tab, "galla"), 0.0, 0.0)
    and is_at_cm_down(drawn_at(tab, "teo"), -93.5, -69.4)
  expect is_at_cm_down(tile_start(tab, "#traveler .trail", 115), -93.5, -69.4)

  tab.click("Travel with Teo")
  expect tab.texts(css("#traveler figcaption")) == ["As Teo sees it"]
  expect is_at_cm_down(drawn_at(tab, "teo"), 0.0, 0.0)
    and is_at_cm_down(drawn_at(tab, "galla"), 93.5, 69.4)
  expect is_at_cm_down(tile_start(tab, "#traveler .trail", 115), 93.5, 69.4)
}

test "the gold tiles are evenly spaced along the string, and the path leaves it at both ends" {
  tab = open_worked_example()
  expect tab.count(css("#traveler .gold")) == 21
  for instant in 99..=119 {
    step = tile_start(tab, "#traveler .trail", instant + 1)
      - tile_start(tab, "#traveler .trail", instant)
    expect step.length().is_near(29.72, 0.02) and off_the_string(tab, instant) < 0.001
  }

  expect off_the_string(tab, 97) > 0.1 and off_the_string(tab, 85) > 50.0
  expect off_the_string(tab, 121) > 0.01 and off_the_string(tab, 150) > 50.0
}

test "the inscription says what is bending the path, or how steady the pace is" {
  tab = open_worked_example()
  tab.type("Time", "50")
  expect tab.texts(css("#sight"))
    == ["Both hold a bar. The path bends and the pace changes: 13.7 m/s."]
  tab.type("Time", "98")
  expect tab.texts(css("#sight"))
    == ["Teo holds a bar. The path bends and the pace changes: 15.0 m/s."]
  for instant in ["99", "119"] {
    tab.type("Time", instant)
    expect tab.texts(css("#sight")) == ["Both are falling. Teo floats by at a steady 14.9 m/s."]
  }

  tab.type("Teo lets go at", "88")
  tab.type("Time", "200")
  expect tab.texts(css("#sight")) == ["The net has Teo."]
  tab.type("Galla lets go at", "125")
  tab.type("Time", "230")
  expect tab.texts(css("#sight")) == ["The net has Galla and Teo."]
}

fn inscription(routine: Str, instant: Int) -> Text {
  tab = open_tab("/?routine={routine}")
  tab.type("Time", "{instant}")
  tab.texts(css("#sight")).join("")
}

test "where a bend is too slight to see, the inscription shows the pace changing" {
  expect inscription("91-124-93-117", 130) == "Both are falling. Teo floats by at a steady 3.7 m/s."
  expect inscription("91-124-93-117", 145)
    == "Teo holds a bar. The path bends and the pace changes: 1.1 m/s."
  for (instant, pace) in [(0, "0.0"), (25, "4.7"), (50, "13.6")] {
    expect inscription("80-75-82-75", instant)
      == "Both hold a bar. The path bends and the pace changes: {pace} m/s."
  }
}

test "the pace is the same for either viewer" {
  tab = open_tab("/?routine=95-98-86-80")
  tab.type("Time", "90")
  if each(false, true) { tab.click("Travel with Teo") }
  expect tab.texts(css("#sight"))
    == ["Galla holds a bar. The path bends and the pace changes: 17.7 m/s."]
}

test "an arrow points to a partner who is out of the picture" {
  tab = open_worked_example()
  tab.type("Time", "50")
  expect tab.texts(css(".out-of-sight text")) == ["21 m"] and shift(tab, ".out-of-sight").x > 900.0
  tab.click("Travel with Teo")
  expect shift(tab, ".out-of-sight").x < -900.0
  tab.type("Time", "100")
  expect tab.count(css(".out-of-sight")) == 0
}

test "there's a spark in both pictures only once hands have brushed" {
  tab = open_worked_example()
  tab.type("Time", "107")
  expect tab.count(css(".spark")) == 0
  tab.type("Galla lets go at", "99")
  tab.type("Teo lets go at", "103")
  expect tab.count(css(".spark")) == 2
  tab.type("Time", "109")
  expect tab.count(css(".spark")) == 0
}

test "when Teo lets go early, both ends of the line are still in the picture" {
  tab = open_tab("/")
  tab.type("Teo lets go at", "80")
  (start, end) = (tile_start(tab, "#traveler .trail", 98), tile_start(tab, "#traveler .trail", 122))
  expect tab.count(css("#traveler .gold")) == 24
  expect is_at_cm_down(start, 377.0, 239.0) and is_at_cm_down(end, -342.0, 593.0)
  expect shown(tab).has(start) and shown(tab).has(end)
}

// In meters, across and then from top to bottom.
fn extent(tab: BrowserTab) -> Text {
  "{(shown(tab).width / 100.0).to_fixed(1)} by {(shown(tab).height / 100.0).to_fixed(1)}"
}

test "a routine has one scale, at any time and for either viewer, and close up it has the usual one" {
  set_time_limit(120s)
  (routine, tiles, expected) = each(
    ("95-98-86-100", 35, "20.8 by 6.7"),
    ("95-97-94-125", 0, "20.8 by 6.7"),
    ("95-98-86-80", 24, "43.1 by 13.9"),
    ("95-125-85-86", 16, "53.4 by 17.2"),
    ("93-110-91-99", 68, "28.0 by 9.0"),
  )
  tab = open_tab("/?routine={routine}")
  if each(false, true) { tab.click("Travel with Teo") }
  expect tab.count(css("#traveler .gold")) == tiles
  for instant in [0, 102, last_instant(tab)] {
    tab.type("Time", "{instant}")
    expect extent(tab) == expected and shown(tab).point_at(0.5, 0.5) == Point {}
  }

  tab.click("Close up")
  expect shown(tab) == Frame { left: -650.0, top: -209.375, width: 1300.0, height: 418.75 }
}

test "the tilework fills the picture at any scale, with a pale ring every 2 m out to the corners" {
  set_time_limit(120s)
  (release, is_close_up, rings) = each((125, false, 5), (86, false, 14), (86, true, 3))
  tab = open_tab("/?routine=95-125-85-100")
  tab.type("Teo lets go at", "{release}")
  if is_close_up { tab.click("Close up") }
  picture = tab.bounding_box(css("#traveler .scrubber"))
  expect (picture.width / picture.height).is_near(shown(tab).width / shown(tab).height, 0.001)
  for tiles in tab.bounding_boxes(css("#traveler .backdrop .tilework")) {
    expect tiles.x <= picture.x and tiles.x + tiles.width >= picture.x + picture.width
    expect tiles.y <= picture.y and tiles.y + tiles.height >= picture.y + picture.height
  }

  expect tab.bounding_box(css(".pale-rings")) == picture
    and view_box(tab, ".pale-rings") == shown(tab)
  path = tab.attribute(css(".pale-rings .jade"), "d") else panic("there are no rings")
  radii = path.words().list().filter_map(word => word.cut(',').0.strip_prefix("A")?.to_int())

  // Each is drawn as two arcs, and the outermost reaches as far to either side of the viewer.
  expect radii == List.filled_by(2 * rings, i => 200 + i / 2 * 200)
  drawn = tab.bounding_box(css(".pale-rings .jade"))
  expect (drawn.x + drawn.width / 2.0).is_near(picture.x + picture.width / 2.0, 1.0)
  expect (drawn.width / picture.width * shown(tab).width).is_near(F64(rings * 400), 5.0)
}

test "drawn back, the arrow is as large as ever, and waits for the picture's new edge" {
  tab = open_tab("/")
  tab.type("Time", "0")
  usual_height = tab.bounding_box(css(".out-of-sight text")).height
  tab.type("Teo lets go at", "80")
  tab.type("Time", "0")
  expect tab.bounding_box(css(".out-of-sight text")).height.is_near(usual_height, 1.0)
  expect shift(tab, ".out-of-sight").x > 1900.0

  tab.type("Time", "60")
  expect drawn_at(tab, "teo").x > 1500.0 and tab.count(css(".out-of-sight")) == 0
}

test "the string crosses the whole picture, even at the slowest pace" {
  tab = open_tab("/?routine=95-125-82-125")
  for (x, y) in [("x1", "y1"), ("x2", "y2")] {
    expect not shown(tab).has(Point(number(tab, ".string", x), number(tab, ".string", y)))
  }
}

fn covers_the_line(tab: BrowserTab, selector: Str) -> Bool {
  tiles = tab.bounding_boxes(css("#traveler .gold"))
  tab.bounding_boxes(css(selector)).any(box => tiles.any(tile => tile.overlaps(box)))
}

const writing = "#traveler :is(figcaption, p, button)"

test "drawn back the farthest, no words or button cover a gold tile" {
  set_time_limit(120s)
  tab = open_tab("/?routine=95-125-85-86")
  tab.resize(each(1280, 390), 800)
  expect not covers_the_line(tab, writing)
  tab.click("Travel with Teo")
  expect not covers_the_line(tab, writing)
}

test "the inscription doesn't cover the line once it has grown to give the pace" {
  tab = open_tab("/?routine=95-98-86-80")
  tab.resize(1280, 800)
  tab.type("Time", "90")
  expect not covers_the_line(tab, writing)
  tab.click("Travel with Teo")
  expect not covers_the_line(tab, writing)
}

test "the arrow's distance doesn't cover a line that runs to the side of the picture" {
  tab = open_tab("/?routine=94-76-78-75")
  tab.type("Time", "30")
  expect not covers_the_line(tab, ".out-of-sight text")
  tab.click("Travel with Teo")
  expect not covers_the_line(tab, ".out-of-sight text")
}

test "an arrow that has stepped aside still points at the partner" {
  tab = open_tab("/?routine=94-76-78-75")
  tab.type("Time", "70")
  turn = tab.attribute(css(".out-of-sight path"), "transform") else panic("it isn't turned")
  clockwise = turn.replace("rotate(", "").replace(")", "").to_float() else panic("{turn}")
  expect (drawn_at(tab, "teo") - shift(tab, ".out-of-sight")).angle().is_near(-clockwise, 0.01)
}

// The line can be anywhere in the picture, so there's no safe place inside it.
test "at any width, the writing covers neither the picture nor itself, and doesn't move them" {
  set_time_limit(120s)
  tab = open_tab("/?routine=95-98-86-80")
  for width in [390, 640, 896, 1280, 1920] {
    tab.resize(width, 800)
    parts = css("#traveler .scrubber, #play")
    before = tab.bounding_boxes(parts)

    // These have the longest inscription and the shortest.
    for instant in ["90", "150"] {
      tab.type("Time", instant)
      expect_no_overlaps(tab, "{writing}, .scrubber, .transport")
      expect tab.bounding_boxes(parts) == before
    }
  }
}

// It has to be the only one, and in the middle of its halo.
fn ghost_of(tab: BrowserTab, name: Str) -> Point {
  at = shift(tab, "#traveler .apparition.{name}")
  expect tab.count(css("#traveler .apparition")) == 1
  expect Point(number(tab, ".halo", "cx"), number(tab, ".halo", "cy")) == at
  at
}

test "the partner's ghost rides exactly on them, and keeps to the string when they bend away" {
  tab = open_with_ghosts("95-98-86-100")
  tab.type("Time", "150")
  expect is_at_meters_up(drawn_at(tab, "teo"), -7.06, -1.57)
    and is_at_meters_up(ghost_of(tab, "teo"), -7.56, -1.19)
  expect from_the_string(tab, ghost_of(tab, "teo")) < 1e-6

  tab.type("Time", "125")
  expect is_at_meters_up(ghost_of(tab, "teo"), -1.86, -1.11)
  expect (ghost_of(tab, "teo") - drawn_at(tab, "teo")).length() < 1e-9
  tab.click("Travel with Teo")
  expect is_at_meters_up(ghost_of(tab, "galla"), 1.86, 1.11)
  expect (ghost_of(tab, "galla") - drawn_at(tab, "galla")).length() < 1e-9
}

test "the halo shows round the partner, but behind them and the gold tiles" {
  set_time_limit(120s)
  tab = open_with_ghosts("95-98-86-100")
  tab.type("Time", "125")
  teo = drawn_at(tab, "teo")
  tile =
    tile_start(tab, "#traveler .trail", 129).toward(tile_start(tab, "#traveler .trail", 130), 0.5)
  for (at, on_top) in [(teo + Point(0.0, 70.0), ".halo"), (teo, ".flyer.teo"), (tile, ".gold")] {
    expect (at - teo).length() < 105.0
    tab.point_at(css("#traveler .scrubber"), at.x, at.y)
    expect tab.count(css("#traveler {on_top}:hover")) == 1
  }
}

test "the ghosts leave this mosaic's scale and arrow alone" {
  tab = open_with_ghosts("95-125-85-86")
  tab.type("Time", "0")
  before = (shown(tab), shift(tab, "#traveler .world"), tab.texts(css(".out-of-sight text")))
  tab.click("Ghosts")
  expect (shown(tab), shift(tab, "#traveler .world"), tab.texts(css(".out-of-sight text")))
    == before
}

// The arrow is only there during the shared flight when the picture is close up.
test "the arrow's words keep off the halo of a partner who has just left the picture" {
  set_time_limit(120s)
  tab = open_with_ghosts(each("94-112-95-112", "95-98-86-80"))
  tab.click("Close up")
  var arrows = 0
  for instant in 98..198 by 2 {
    tab.type("Time", "{instant}")
    if tab.count(css(".weightless .out-of-sight")) == 0 { continue }
    expect not tab.bounding_box(css(".out-of-sight text")).overlaps(tab.bounding_box(css(".halo")))
    arrows += 1
  }

  expect arrows > 0
}
