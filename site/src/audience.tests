import test_tabs { BrowserTab, css, open_tab }
import ./driving { open_with_ghosts, open_worked_example }
import ./point { Frame, Point }
import ./reading {
  expect_no_overlaps, is_at_cm_down, last_instant, number, shift, tile_start, view_box,
}

with test_tabs

test "the flyers start on their perches, and cross where the textbook puts them" {
  tab = open_worked_example()
  tab.type("Time", "0")
  expect is_at_cm_down(shift(tab, "#audience .flyer.galla"), -1268.3, -930.0)
  expect is_at_cm_down(shift(tab, "#audience .flyer.teo"), 1325.4, -910.0)

  tab.type("Time", "110")
  expect tab.texts(css("#clock")) == ["2.20 s"]
  expect is_at_cm_down(shift(tab, "#audience .flyer.galla"), 14.6, -606.2)
  expect is_at_cm_down(shift(tab, "#audience .flyer.teo"), 65.3, -640.0)
}

test "each arc is laid where its flyer goes, and is lit as far as the clock" {
  tab = open_worked_example()
  tab.type("Time", "110")
  expect is_at_cm_down(tile_start(tab, "#audience [data-flyer=galla]", 115), 94.2, -599.3)
  expect is_at_cm_down(tile_start(tab, "#audience [data-flyer=teo]", 115), 0.8, -668.6)

  // Galla flies alone from instant 87, and Teo joins her at 99.
  expect tab.count(css("#audience [data-flyer=galla] .thin_gold.lit")) == 12
  expect tab.count(css("#audience [data-flyer=teo] .thin_gold.lit")) == 0
  expect tab.count(css("#audience [data-flyer=teo] .gold.lit")) == 12
  expect tab.count(css("#audience [data-flyer=teo] .gold")) == 21
}

// The browser finds what's under the pointer from the same shapes that it paints.
fn is_as_wide_as(tab: BrowserTab, name: Str, instant: Int, width: F64) -> Bool {
  trail = "#audience [data-flyer={name}]"
  (from, to) = (tile_start(tab, trail, instant), tile_start(tab, trail, instant + 1))
  edge = from.toward(to, 0.5) + Point.polar(width / 2.0, (to - from).angle() + 90.0)
  tab.point_at(css("#audience .scrubber"), edge.x, edge.y)
  tab.count(css("{trail} line:hover")) == 1
}

test "lone flight is gold, but as fine as the swing" {
  set_time_limit(120s)
  tab = open_tab("/?routine=95-97-94-125")
  tab.resize(2560, 1600)
  tab.click("Close up")
  tab.type("Time", "0")
  expect tab.count(css("#audience .gold")) == 0
  for (instant, metal) in [(80, "pewter"), (110, "thin_gold")] {
    expect tab.count(css("[data-flyer=galla] .{metal}:nth-of-type({instant + 1})")) == 1
    expect is_as_wide_as(tab, "galla", instant, 7.0)
      and not is_as_wide_as(tab, "galla", instant, 11.0)
  }
}

// Galla starts 6.08 m left of her pivot and 1.2 m below it, and the bar is 5.3 / 6.2 of the way.
test "on the perch, a bar hangs between its pivot and its flyer" {
  tab = open_worked_example()
  tab.type("Time", "0")
  bar = "#audience .trapeze.galla circle"
  expect is_at_cm_down(Point(number(tab, bar, "cx"), number(tab, bar, "cy")), -1180.0, -947.4)
}

test "the net is level until someone lands, and then dips under them" {
  tab = open_worked_example()
  tab.type("Teo lets go at", "88")
  expect lowest_knot(tab).y == -184.0

  tab.type("Time", "158")
  (teo, knot) = (shift(tab, "#audience .flyer.teo"), lowest_knot(tab))
  expect teo.y > -150.0 and (knot.x - teo.x).abs() < 24.0 and 14.0 < knot.y - teo.y < 17.0
}

fn lowest_knot(tab: BrowserTab) -> Point {
  points = tab.attribute(css("#audience .net polyline:first-child"), "points") else ""
  numbers = points.replace(",", " ").words().list().filter_map(word => word.to_float())
  numbers.chunks(2).map(xy => Point(xy[0], xy[1])).max_by(knot => knot.y)
    else panic("there's no net")
}

test "each flyer starts on their own perch, facing the other" {
  tab = open_worked_example()
  tab.type("Teo starts from", "75")
  tab.type("Time", "0")
  for (name, facing) in [("galla", 1), ("teo", -1)] {
    flyer = tab.bounding_box(css("#audience .flyer.{name}"))
    perch = tab.bounding_box(css("#audience .perch.{name}"))
    expect flyer.y < perch.y < flyer.y + flyer.height and (flyer.x - perch.x).abs() < flyer.width
    expect tab.attribute(css("#audience .flyer.{name} > g"), "transform") == "scale({facing} 1)"
  }
}

fn is_on_the_spark(tab: BrowserTab, radius: F64, angle: F64) -> Bool {
  at = shift(tab, "#audience .flyer.galla") + Point(75.0, 40.0) + Point.polar(radius, angle)
  tab.point_at(css("#audience .scrubber"), at.x, at.y)
  tab.count(css("#audience .spark:hover")) == 1
}

test "as their hands brush, the spark has no blot between its lowest rays" {
  tab = open_tab("/?routine=93-99-91-103")
  tab.click("Close up")
  expect is_on_the_spark(tab, 100.0, -114.5) and not is_on_the_spark(tab, 100.0, -80.0)
}

test "all the way round, the spark is thin rays with room between them" {
  set_time_limit(120s)
  tab = open_tab("/?routine={each("93-99-91-103", "95-103-94-106")}")
  tab.click("Close up")
  if each(false, true) { tab.press_in("Time", "right") }
  radius = number(tab, "#audience .spark", "r") + 20.0
  hits = List.filled_by(52, i => is_on_the_spark(tab, radius, F64(i) * 7.0))
  expect hits.count(hit => hit) >= 4
  for i in 1..hits.size { expect not (hits[i - 1] and hits[i]) }
}

const before_the_release = "The ghosts set off when both have let go."
const after_the_flight = "Nobody is in the air. The ghosts fly on."
const never_together = "They are never in the air together, so there are no ghosts."

test "the inscription says how far they have fallen below their ghosts" {
  set_time_limit(120s)
  cases: List<(Text, Int, Text)> = [
    ("95-98-86-100", 99, before_the_release),
    ("95-98-86-100", 100, "Both have fallen 0.00 m below their ghosts."),
    ("95-98-86-100", 125, "Both have fallen 1.23 m below their ghosts."),
    ("95-98-86-100", 134, "Both have fallen 2.27 m below their ghosts."),
    ("95-98-86-100", 135, "Only Galla is still falling, 2.40 m below her ghost."),
    ("95-98-86-100", 150, "Only Galla is still falling, 4.91 m below her ghost."),
    ("95-98-86-100", 160, after_the_flight),
    ("95-103-94-106", 156, "Both have fallen 4.91 m below their ghosts."),
    ("95-103-94-106", 170, "Both have fallen 8.04 m below their ghosts."),
    ("95-103-94-106", 171, after_the_flight),
    ("94-112-95-112", 197, "Both have fallen 14.18 m below their ghosts."),
    ("94-112-95-112", 198, "Only Teo is still falling, 14.51 m below his ghost."),
    ("95-125-85-86", 100, before_the_release),
    ("95-125-85-86", 140, "Both have fallen 0.44 m below their ghosts."),
    ("95-125-85-86", 150, "Only Galla is still falling, 1.23 m below her ghost."),
  ]
  (routine, instant, expected) = each(cases)
  tab = open_with_ghosts(routine)
  tab.type("Time", "{instant}")
  expect tab.texts(css("#fall")) == [expected]
}

test "with no shared flight the inscription says so at any time, and it goes with the switch" {
  tab = open_with_ghosts("95-97-94-125")
  for instant in [0, 125, last_instant(tab)] {
    tab.type("Time", "{instant}")
    expect tab.texts(css("#fall")) == [never_together]
  }

  tab.click("Ghosts")
  expect tab.count(css("#fall")) == 0
}

// A ghost can be anywhere in the picture, so there's no safe place inside it.
test "at any width, the writing is off the picture, and neither time nor the switch moves anything" {
  set_time_limit(120s)
  tab = open_with_ghosts(each("94-112-95-112", "95-97-94-125"))
  parts = css(".scrubber, figcaption, .transport, .sliders")
  for width in [320, 390, 640, 896, 1280, 1920] {
    // It's tall enough that reaching for a control doesn't scroll the page.
    tab.resize(width, 1100)
    before = tab.bounding_boxes(parts)
    for instant in ["0", "198"] {
      tab.type("Time", instant)
      expect_no_overlaps(tab, "#fall, figcaption, .scrubber")
      expect not tab.overflows_horizontally(css("#fall")) and tab.bounding_boxes(parts) == before
    }

    tab.click("Ghosts")
    expect tab.bounding_boxes(parts) == before
    tab.click("Ghosts")
  }
}

fn shown(tab: BrowserTab) -> Frame { view_box(tab, "#audience .scrubber") }

test "with ghosts a routine has one scale at any time, and without them or close up the usual one" {
  set_time_limit(120s)
  (routine, meters, decimals) = each(
    ("95-98-86-100", "11.300000", 6),
    ("95-103-94-106", "15.14", 2),
    ("94-112-95-112", "18.2", 1),
    ("95-97-94-125", "11.300000", 6),
  )
  tab = open_with_ghosts(routine)
  first = shown(tab)
  expect (first.height / 100.0).to_fixed(decimals) == meters
    and first.point_at(0.5, 1.0) == Point {}
  expect (first.width / first.height).is_near(29.6 / 11.3, 1e-9)
  for instant in [0, 156, last_instant(tab)] {
    tab.type("Time", "{instant}")
    expect shown(tab) == first
  }

  close_up = Frame { left: -740.0, top: -952.5, width: 1480.0, height: 565.0 }
  tab.click("Close up")
  expect shown(tab) == close_up
  tab.click("Ghosts")
  expect shown(tab) == close_up
  tab.click("Close up")
  expect shown(tab) == Frame { left: -1480.0, top: -1130.0, width: 2960.0, height: 1130.0 }
}

test "at the end of the encore's flight, both ghosts are in the picture and clear of any words" {
  set_time_limit(120s)
  tab = open_with_ghosts("95-103-94-106")
  tab.resize(each(1280, 390), 800)
  tab.type("Time", "170")
  picture = tab.bounding_box(css("#audience .scrubber"))
  for name in ["galla", "teo"] {
    ghost = tab.bounding_box(css("#audience .apparition.{name}"))
    expect picture.x < ghost.x and ghost.x + ghost.width < picture.x + picture.width
    expect picture.y < ghost.y and ghost.y + ghost.height < picture.y + picture.height
    expect not tab.bounding_boxes(css("figcaption, p")).any(words => words.overlaps(ghost))
  }
}

test "drawn back the farthest, the sky fills the picture, and the ropes hang from the tent's roof" {
  set_time_limit(120s)
  tab = open_with_ghosts("94-112-95-112")
  tab.type("Time", "197")
  picture = tab.bounding_box(css("#audience .scrubber"))
  tiles = tab.bounding_box(css(".sky .tilework:first-child"))
  expect tiles.x <= picture.x and tiles.x + tiles.width >= picture.x + picture.width
  expect tiles.y <= picture.y and tiles.y + tiles.height >= picture.y + picture.height

  // The tent is 29.6 m by 11.3 m, and stands in the middle of the floor.
  (tent, meter) = (tab.bounding_box(css(".tent")), 100.0 * picture.height / shown(tab).height)
  expect tent.width.is_near(29.6 * meter, 0.5) and tent.height.is_near(11.3 * meter, 0.5)
  expect (tent.x + tent.width / 2.0).is_near(picture.x + picture.width / 2.0, 0.5)
  expect (tent.y + tent.height).is_near(picture.y + picture.height, 0.5)

  // A scallop's tip is 80 cm below the top.
  for rope in tab.bounding_boxes(css("#audience .trapeze line")) {
    expect rope.y.is_near(tent.y + 0.8 * meter, 1.5)
  }
}
