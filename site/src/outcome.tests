import test_tabs { BoundingBox, BrowserTab, css, open_tab }

with test_tabs

fn verdicts(tab: BrowserTab) -> List<Text> { tab.texts(css("#outcome :is(.galla, .teo) dd")) }

test "the figure follows a slider at once, wherever the clock is" {
  tab = open_tab("/")
  expect verdicts(tab) == ["catches", "catches"]
  for (height, teo) in [
    (81, "catches"), (80, "misses by 6 cm"), (79, "misses by 20 cm"), (78, "misses by 33 cm"),
  ] {
    tab.type("Teo starts from", "{height}")
    expect verdicts(tab) == ["catches", teo]
    tab.type("Time", "0")
    expect verdicts(tab) == ["catches", teo]
  }
}

test "a miss is in centimeters below 100, and in meters from there on" {
  (routine, teo) = each(
    ("95-98-86-91", "misses by 99 cm"),
    ("95-103-94-110", "misses by 1.02 m"),
    ("95-98-86-80", "misses by 3.52 m"),
  )
  expect verdicts(open_tab("/?routine={routine}")) == ["catches", teo]
}

// It's measured from the top of the page, since a step may scroll to its slider.
fn layout(tab: BrowserTab) -> List<BoundingBox> {
  top = tab.bounding_box(css("main")).y
  tab.bounding_boxes(css("input, button:not(#outcome *), #outcome dd"))
    .map(box => BoundingBox { ..box, y: box.y - top })
}

// The last two routines have a miss with no figure, and the widest gap between their hands.
test "no control moves when a catch becomes a miss, or a figure gets longer" {
  set_time_limit(120s)
  (width, height) = each((1280, 800), (320, 640))
  tab = open_tab("/")
  tab.resize(width, height)
  places = layout(tab)
  for (label, setting) in [
    ("Teo starts from", 80), ("Teo starts from", 78), ("Teo lets go at", 80),
    ("Teo starts from", 95), ("Teo lets go at", 125), ("Galla lets go at", 77),
    ("Galla lets go at", 78),
  ] {
    tab.type(label, "{setting}")
    expect layout(tab) == places
  }
}

test "both figures and the gap can be read whole, on a laptop and on a phone" {
  set_time_limit(120s)
  (width, height) = each((1280, 800), (320, 640))
  (routine, words) = each(
    ("95-120-95-120", "52 cm apart, misses by 79 cm, misses by 31 cm"),
    ("95-78-95-125", "891 cm apart, misses by 6.40 m, misses by 4.30 m"),
  )
  tab = open_tab("/?routine={routine}")
  tab.resize(width, height)
  expect tab.texts(css("#outcome dd")).join(", ") == words
  for part in ["html", "#outcome", "#outcome > :first-child dd", ".galla dd", ".teo dd"] {
    expect not tab.overflows_horizontally(css(part))
  }

  boxes = tab.bounding_boxes(css("#outcome :is(dt, dd), .controls > button"))
  for i, box in boxes { expect not boxes[..i].any(other => other.overlaps(box)) }

  page = tab.bounding_box(css("main"))
  if width == 1280 { expect page.y + page.height <= 800.0 }
}
