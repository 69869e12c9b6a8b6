import test_tabs { BrowserTab, css, open_tab }
import ./reading { open_worked_example, is_near, number, shift, tile_start, view_box }

with test_tabs

fn drawn_at(tab: BrowserTab, name: Str) -> Point {
  shift(tab, "#traveler .world") + shift(tab, "#traveler .flyer.{name}")
}

fn shown(tab: BrowserTab) -> Frame { view_box(tab, "#traveler .scrubber") }

// How far the tile for an instant lies from the string.
fn off_the_string(tab: BrowserTab, instant: Int) -> F64 {
  from = Point(number(tab, ".string", "x1"), number(tab, ".string", "y1"))
  along = Point(number(tab, ".string", "x2"), number(tab, ".string", "y2")) - from
  tile = tile_start(tab, "#traveler .trail", instant) - from
  (along.x * tile.y - along.y * tile.x).abs() / along.length()
}

test "whoever it travels with stays in the middle, and the other goes by on the tiles" {
  tab = open_worked_example()
  tab.type("Time", "115")
  expect is_near(drawn_at(tab, "galla"), 0.0, 0.0) and is_near(drawn_at(tab, "teo"), -93.5, -69.4)
  expect is_near(tile_start(tab, "#traveler .trail", 115), -93.5, -69.4)

  tab.click("Travel with Teo")
  expect tab.texts(css("#traveler figcaption")) == ["As Teo sees it"]
  expect is_near(drawn_at(tab, "teo"), 0.0, 0.0) and is_near(drawn_at(tab, "galla"), 93.5, 69.4)
  expect is_near(tile_start(tab, "#traveler .trail", 115), 93.5, 69.4)
}

test "the gold tiles are evenly spaced along the string, and the path leaves it at both ends" {
  tab = open_worked_example()
  expect tab.count(css("#traveler .gold")) == 21
  for instant in 99..=119 {
    step = tile_start(tab, "#traveler .trail", instant + 1)
      - tile_start(tab, "#traveler .trail", instant)
    expect step.length().is_near(29.72, 0.02) and off_the_string(tab, instant) < 0.001
  }

  expect off_the_string(tab, 97) > 0.1 and off_the_string(tab, 85) > 50.0
  expect off_the_string(tab, 121) > 0.01 and off_the_string(tab, 150) > 50.0
}

test "the inscription says what is bending the path, or how steady the pace is" {
  tab = open_worked_example()
  tab.type("Time", "50")
  expect tab.texts(css("#sight"))
    == ["Both hold a bar. The path bends and the pace changes: 13.7 m/s."]
  tab.type("Time", "98")
  expect tab.texts(css("#sight"))
    == ["Teo holds a bar. The path bends and the pace changes: 15.0 m/s."]
  for instant in ["99", "119"] {
    tab.type("Time", instant)
    expect tab.texts(css("#sight")) == ["Both are falling. Teo floats by at a steady 14.9 m/s."]
  }

  tab.type("Teo lets go at", "88")
  tab.type("Time", "200")
  expect tab.texts(css("#sight")) == ["The net has Teo."]
  tab.type("Galla lets go at", "125")
  tab.type("Time", "230")
  expect tab.texts(css("#sight")) == ["The net has Galla and Teo."]
}

fn inscription(routine: Str, instant: Int) -> Text {
  tab = open_tab("/?routine={routine}")
  tab.type("Time", "{instant}")
  tab.texts(css("#sight")).join("")
}

test "where a bend is too slight to see, the inscription shows the pace changing" {
  expect inscription("91-124-93-117", 130) == "Both are falling. Teo floats by at a steady 3.7 m/s."
  expect inscription("91-124-93-117", 145)
    == "Teo holds a bar. The path bends and the pace changes: 1.1 m/s."
  for (instant, pace) in [(0, "0.0"), (25, "4.7"), (50, "13.6")] {
    expect inscription("80-75-82-75", instant)
      == "Both hold a bar. The path bends and the pace changes: {pace} m/s."
  }
}

test "the pace is the same for either viewer" {
  tab = open_tab("/?routine=95-98-86-80")
  tab.type("Time", "90")
  if each(false, true) { tab.click("Travel with Teo") }
  expect tab.texts(css("#sight"))
    == ["Galla holds a bar. The path bends and the pace changes: 17.7 m/s."]
}

test "an arrow points to a partner who is out of the picture" {
  tab = open_worked_example()
  tab.type("Time", "50")
  expect tab.texts(css(".out-of-sight text")) == ["21 m"] and shift(tab, ".out-of-sight").x > 900.0
  tab.click("Travel with Teo")
  expect shift(tab, ".out-of-sight").x < -900.0
  tab.type("Time", "100")
  expect tab.count(css(".out-of-sight")) == 0
}

test "there's a spark in both pictures only once hands have brushed" {
  tab = open_worked_example()
  tab.type("Time", "107")
  expect tab.count(css(".spark")) == 0
  tab.type("Galla lets go at", "99")
  tab.type("Teo lets go at", "103")
  expect tab.count(css(".spark")) == 2
  tab.type("Time", "109")
  expect tab.count(css(".spark")) == 0
}

test "when Teo lets go early, both ends of the line are still in the picture" {
  tab = open_tab("/")
  tab.type("Teo lets go at", "80")
  (start, end) = (tile_start(tab, "#traveler .trail", 98), tile_start(tab, "#traveler .trail", 122))
  expect tab.count(css("#traveler .gold")) == 24
  expect is_near(start, 377.0, 239.0) and is_near(end, -342.0, 593.0)
  expect shown(tab).has(start) and shown(tab).has(end)
}
