import test_tabs { BoundingBox, BrowserTab, css, open_tab, wait }
import ./driving { open_on_a_phone, open_with_ghosts }
import ./performance { Performance }
import ./point { Point }
import ./reading { clock, expect_no_overlaps, number, shift }
import ./rig { routine_of }
import ./timeline { Timeline }

with test_tabs

fn verdicts(tab: BrowserTab) -> List<Text> { tab.texts(css("#outcome :is(.galla, .teo) dd")) }

test "the figure follows a slider at once, wherever the clock is" {
  tab = open_tab("/")
  expect verdicts(tab) == ["catches", "catches"]
  for (height, teo) in [
    (81, "catches"), (80, "misses by 6 cm"), (79, "misses by 20 cm"), (78, "misses by 33 cm"),
  ] {
    tab.type("Teo starts from", "{height}")
    expect verdicts(tab) == ["catches", teo]
    tab.type("Time", "0")
    expect verdicts(tab) == ["catches", teo]
  }
}

test "a miss is in centimeters below 100, and in meters from there on" {
  (routine, teo) = each(
    ("95-98-86-91", "misses by 99 cm"),
    ("95-103-94-110", "misses by 1.02 m"),
    ("95-98-86-80", "misses by 3.52 m"),
  )
  expect verdicts(open_tab("/?routine={routine}")) == ["catches", teo]
}

test "only a miss that has a figure can be pressed" {
  (routine, words, pressable) = each(
    ("95-98-86-100", "catches, catches", ""),
    ("95-98-80-100", "catches, misses by 6 cm", "misses by 6 cm"),
    ("95-77-95-125", "misses, misses by 4.35 m", "misses by 4.35 m"),
  )
  tab = open_tab("/?routine={routine}")
  expect verdicts(tab).join(", ") == words
  expect tab.texts(css("#outcome button")).join(", ") == pressable
}

// All that a visitor can set, apart from the clock.
fn choices(tab: BrowserTab) -> List<Text> {
  switches = ["Slow in the air", "Close up", "Ghosts"].map(label => "{tab.is_checked(label)}")
  tab.texts(css(".sliders .number, #placard h2, #traveler figcaption")) + switches + [tab.address()]
}

test "a press stops all three mosaics at the near thing, and changes nothing else" {
  tab = open_tab("/?routine=95-98-80-100")
  tab.set_frame_rate(10)
  tab.click("Next")
  expect clock(tab) == "2.20 s"
  before = choices(tab)
  tab.click("From the top")
  wait(500ms)
  expect tab.is_visible("Pause")
  tab.click("misses by 6 cm")
  wait(1s)
  expect clock(tab) == "2.92 s" and tab.is_visible("Play") and choices(tab) == before

  performance = Performance(routine_of((95, 98), (80, 100)))
  expect performance.scenes[146].is_flying(:teo)
  expect shift(tab, "#border .cursor").x == Timeline(performance).x_at(146.0)
  for mosaic in ["#audience", "#traveler"] {
    (teo, bar) = (shift(tab, "{mosaic} .flyer.teo"), "{mosaic} .trapeze.galla circle")
    expect teo == Point.of(performance.scenes[146].place(:teo))
    expect 95.0 < (Point(number(tab, bar, "cx"), number(tab, bar, "cy")) - teo).length() <= 96.0
  }
}

test "a press is no step for Back" {
  tab = open_tab("/?routine=95-103-94-106")
  tab.type("Teo lets go at", "107")
  tab.click("misses by 28 cm")
  expect verdicts(tab) == ["catches", "misses by 28 cm"] and clock(tab) == "3.50 s"
  tab.back()
  expect tab.address() == "/?routine=95-103-94-106" and verdicts(tab) == ["catches", "catches"]

  tab.type("Teo lets go at", "104")
  expect tab.texts(css("#outcome dd")) == ["brush", "misses by 2 cm", "catches"]
  expect tab.count(css("#border .tile")) == 58
}

test "after a press, a change goes to the moment they pass, and a press to the new near thing" {
  tab = open_tab("/?routine=95-98-78-100")
  tab.click("misses by 33 cm")
  expect clock(tab) == "2.90 s"
  tab.type("Teo starts from", "80")
  expect clock(tab) == "2.20 s"
  tab.click("misses by 6 cm")
  expect clock(tab) == "2.92 s"
}

test "the words can be reached by Tab, and pressed from the keyboard" {
  tab = open_tab("/?routine=95-103-90-106")
  tab.focus("Teo lets go at")
  tab.press("tab")
  expect tab.is_focused("misses by 1 cm")
  tab.press(each("enter", "space"))
  expect clock(tab) == "3.36 s" and tab.is_focused("misses by 1 cm")
}

// The window holds the whole page, or a tap would aim at whatever sliver of a row is showing.
test "on a touch screen, a tap takes either flyer's words, and they keep to their row" {
  tab = open_on_a_phone("/?routine=95-120-95-120", width: 320, height: 1400)
  for (words, time) in [("misses by 79 cm", "2.60 s"), ("misses by 31 cm", "2.76 s")] {
    tab.tap(words)
    expect clock(tab) == time and tab.bounding_box(words).height == 26.0
  }
}

test "each flyer's miss has its own instant, however the mosaics are set" {
  tab = open_tab("/?routine=95-120-95-120")
  if each<Str?>(none, "Ghosts", "Close up", "Travel with Teo") is some(control) {
    tab.click(control)
  }

  before = choices(tab)
  expect verdicts(tab) == ["misses by 79 cm", "misses by 31 cm"]
  tab.click("misses by 79 cm")
  expect clock(tab) == "2.60 s"
  tab.click("misses by 31 cm")
  expect clock(tab) == "2.76 s" and choices(tab) == before
}

// It's measured from the top of the page, since a step may scroll to its slider.
fn layout(tab: BrowserTab) -> List<BoundingBox> {
  top = tab.bounding_box(css("main")).y
  tab.bounding_boxes(css("input, button:not(#outcome *), #outcome dd"))
    .map(box => BoundingBox { ..box, y: box.y - top })
}

// The last two routines have a miss with no figure, and the widest gap between their hands.
test "no control moves when a catch becomes a miss, or a figure gets longer" {
  set_time_limit(120s)
  (width, height) = each((1280, 800), (320, 640))
  tab = open_tab("/")
  tab.resize(width, height)
  places = layout(tab)
  for (label, setting) in [
    ("Teo starts from", 80), ("Teo starts from", 78), ("Teo lets go at", 80),
    ("Teo starts from", 95), ("Teo lets go at", 125), ("Galla lets go at", 77),
    ("Galla lets go at", 78),
  ] {
    tab.type(label, "{setting}")
    expect layout(tab) == places
  }
}

test "both figures and the gap can be read whole, on a laptop and on a phone" {
  set_time_limit(120s)
  (width, height) = each((1280, 800), (320, 640))
  (routine, words) = each(
    ("95-120-95-120", "52 cm apart, misses by 79 cm, misses by 31 cm"),
    ("95-78-95-125", "891 cm apart, misses by 6.40 m, misses by 4.30 m"),
  )
  tab = open_tab("/?routine={routine}")
  tab.resize(width, height)
  expect tab.texts(css("#outcome dd")).join(", ") == words
  for part in ["html", "#outcome", "#outcome > :first-child dd", ".galla dd", ".teo dd"] {
    expect not tab.overflows_horizontally(css(part))
  }

  expect_no_overlaps(tab, "#outcome :is(dt, dd), .controls > button")

  page = tab.bounding_box(css("main"))
  if width == 1280 { expect page.y + page.height <= 800.0 }
}

test "the encore has a brush and two catches, with ghosts or without" {
  tab = open_with_ghosts("95-103-94-106")
  if each(false, true) { tab.click("Ghosts") }
  expect tab.texts(css("#outcome dd")) == ["brush", "catches", "catches"]
}

test "one shared instant is enough to measure the gap between their hands" {
  tab = open_tab("/?routine=95-93-86-117")
  expect tab.texts(css("#outcome dd")) == ["171 cm apart", "catches", "misses by 2.60 m"]
}
