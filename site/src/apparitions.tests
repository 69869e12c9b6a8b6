import test_tabs { BrowserTab, css, wait }
import ./driving { open_with_ghosts }
import ./reading { is_at_meters_up, last_instant, line_ends, number, shift, view_box }

with test_tabs

fn ghost(tab: BrowserTab, name: Str) -> Point { shift(tab, "#audience .apparition.{name}") }

// In centimeters. It has to hang straight down from the ghost to the flyer.
fn plumb_length(tab: BrowserTab, name: Str) -> F64 {
  (top, bottom) = line_ends(tab, ".plumb-line.{name}")
  expect top == ghost(tab, name) and bottom == shift(tab, "#audience .flyer.{name}")
  expect top.x == bottom.x
  bottom.y - top.y
}

test "the ghosts part from their flyers at the second release, and rise equally far above them" {
  tab = open_with_ghosts("95-98-86-100")
  tab.type("Time", "99")
  expect tab.count(css(".apparition, .halo, .plumb-line, .track .lit")) == 0
  tab.type("Time", "100")
  expect plumb_length(tab, "galla") == 0.0 and plumb_length(tab, "teo") == 0.0
  tab.type("Time", "125")
  expect is_at_meters_up(ghost(tab, "galla"), 0.93, 9.17)
    and is_at_meters_up(ghost(tab, "teo"), -0.93, 8.06)
  for name in ["galla", "teo"] { expect plumb_length(tab, name).is_near(122.625, 1e-9) }
}

test "the plumb lines are vertical and equal between instants too" {
  tab = open_with_ghosts("95-98-86-100")
  tab.set_frame_rate(7)
  tab.click("Play")
  for _ in 0..12 {
    wait(150ms)
    expect plumb_length(tab, "galla").is_near(plumb_length(tab, "teo"), 1e-9)
  }

  expect plumb_length(tab, "galla") > 100.0
}

test "a plumb line goes when its own flyer catches, and the ghosts fly on" {
  tab = open_with_ghosts("95-98-86-100")
  tab.type("Time", "134")
  expect tab.count(css(".plumb-line")) == 2
  tab.type("Time", "135")
  expect tab.count(css(".plumb-line.teo")) == 0 and plumb_length(tab, "galla").is_near(240.3, 0.1)
  tab.type("Time", "150")
  expect plumb_length(tab, "galla").is_near(490.5, 1e-9)
  expect ghost(tab, "galla").y < view_box(tab, "#audience .scrubber").top
  tab.type("Time", "160")
  expect tab.count(css(".plumb-line")) == 0 and tab.count(css("#audience .apparition")) == 2
}

test "Teo has no ghost while he flies alone, and then it goes through the net" {
  tab = open_with_ghosts("95-125-85-86")
  tab.type("Time", "100")
  expect tab.count(css(".apparition, .plumb-line")) == 0
  tab.type("Time", "125")
  expect is_at_meters_up(ghost(tab, "teo"), -2.66, 3.76)
  tab.type("Time", "150")
  expect is_at_meters_up(ghost(tab, "teo"), -6.95, 1.57) and tab.count(css(".plumb-line.teo")) == 0
}

test "a track has a tile for each instant from the second release, and is lit as far as the clock" {
  tab = open_with_ghosts("95-98-86-100")
  name = each("galla", "teo")
  (whole, lit) = (".track.{name} line:first-child", ".track.{name} .lit")
  (from, to) = line_ends(tab, whole)
  expect number(tab, whole, "pathLength") == 1150.0
  for instant in [100, 125, 215] {
    tab.type("Time", "{instant}")
    expect (ghost(tab, name) - from.toward(to, F64(instant - 100) / 115.0)).length() < 1e-9

    tiles = F64(min(instant - 99, 115))
    (start, end) = line_ends(tab, lit)
    expect start == from and (end - from.toward(to, tiles / 115.0)).length() < 1e-9
    expect number(tab, lit, "pathLength") == 10.0 * tiles
  }
}

test "there's nothing of the ghosts with the switch off, or with no shared flight" {
  tab = open_with_ghosts("95-103-94-106")
  parts = css(".apparition, .halo, .track, .plumb-line")
  expect tab.count(parts) == 8
  if each(false, true) {
    tab.click("Ghosts")
  } else {
    tab.visit("/?routine=95-97-94-125&ghosts=on")
  }

  for instant in [0, 125, 156, last_instant(tab)] {
    tab.type("Time", "{instant}")
    expect tab.count(parts) == 0
  }
}
