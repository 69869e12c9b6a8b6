import test_tabs { css, open_tab }
import ./driving { open_with_ghosts, open_worked_example }
import ./reading { clock, number, shift }

with test_tabs

test "the border has a tile for each instant that the traveler sees both falling" {
  tab = open_worked_example()
  var falling = 0
  for instant in 90..130 {
    tab.type("Time", "{instant}")
    if tab.has_text(css("#sight"), "Both are falling") { falling += 1 }
    expect tab.count(css("#border .tile.lit")) == falling
  }

  expect falling == 21 and tab.count(css("#border .tile")) == 21
  expect tab.texts(css("#border figcaption")) == ["In the air together: 21 tiles, 0.42 s"]
}

// The 21 tiles are 10 wide, so the first, which is instant 99, begins at 480 − 105.
test "the cursor follows the clock" {
  tab = open_worked_example()
  tab.type("Time", "104")
  expect number(tab, "#border .tile:last-of-type", "x") == 575.0
  expect shift(tab, "#border .cursor").x == 425.0
  tab.type("Time", "0")
  expect shift(tab, "#border .cursor").x == 0.0
}

test "a routine with no shared instant has no gold in any picture" {
  tab = open_worked_example()
  tab.type("Galla lets go at", "75")
  tab.type("Teo lets go at", "125")
  expect tab.count(css("#border .tile, .trail .gold, .string")) == 0
  expect tab.texts(css("#border figcaption")) == ["In the air together: 0 tiles, 0.00 s"]
}

test "the encore has 65 tiles, with ghosts or without" {
  tab = open_with_ghosts("95-103-94-106")
  if each(false, true) { tab.click("Ghosts") }
  expect tab.count(css("#border .tile")) == 65
}

test "a border of one tile is written in the singular, and the page opens on that tile" {
  tab = open_tab("/?routine=95-93-86-117")
  expect tab.texts(css("#border figcaption")) == ["In the air together: 1 tile, 0.02 s"]
  expect clock(tab) == "2.34 s"
}
