import test_tabs { css, open_tab, wait }
import ./driving { open_worked_example }
import ./reading { instant_shown, shift }

with test_tabs

test "the page waits at the moment they pass" {
  tab = open_worked_example()
  wait(2s)
  expect instant_shown(tab) == 105 and tab.is_visible("Play")
}

test "it plays in real time, stops at the end, and then plays again from the top" {
  tab = open_worked_example()
  tab.set_frame_rate(25)
  tab.click("Slow in the air")
  tab.click("From the top")
  tab.click("From the top")
  wait(2400ms)
  expect 116 <= instant_shown(tab) <= 120
  wait(2s)
  expect instant_shown(tab) == 203

  tab.click("Play")
  wait(400ms)
  expect 16 <= instant_shown(tab) <= 20
}

test "slow motion keeps the pace along the line steady" {
  tab = open_worked_example()
  tab.set_frame_rate(10)
  tab.type("Time", "99")
  tab.click("Play")
  wait(200ms)
  for _ in 0..4 {
    before = shift(tab, "#border .cursor").x
    wait(400ms)

    // A fifth of the speed is 10 tiles a second.
    expect (shift(tab, "#border .cursor").x - before).is_near(40.0, 0.01)
  }
}

test "pausing, setting the time and changing the routine each stop the clock" {
  tab = open_worked_example()
  tab.click("From the top")
  wait(200ms)
  match each(0..3) {
    0 => tab.click("Pause")
    1 => tab.type("Time", "40")
    else => tab.type("Teo lets go at", "95")
  }

  stopped_at = instant_shown(tab)
  wait(1s)
  expect instant_shown(tab) == stopped_at and tab.is_visible("Play")
}

test "flipping Ghosts neither moves the clock nor stops it" {
  tab = open_worked_example()
  tab.set_frame_rate(10)
  tab.type("Time", "30")
  if each(false, true) { tab.click("Play") }
  for is_on in [true, false] {
    wait(200ms)
    (cursor, button) = (shift(tab, "#border .cursor"), tab.texts(css("#play")))
    tab.click("Ghosts")
    expect tab.is_checked("Ghosts") == is_on
    expect shift(tab, "#border .cursor") == cursor and tab.texts(css("#play")) == button
    wait(200ms)
    expect (shift(tab, "#border .cursor") != cursor) == (button == ["Pause"])
  }
}

test "Ghosts is beside Close up, at any width" {
  set_time_limit(120s)
  tab = open_worked_example()
  for width in [320, 390, 640, 896, 1024, 1280] {
    tab.resize(width, 800)
    (close_up, ghosts) = (tab.bounding_box("Close up"), tab.bounding_box("Ghosts"))
    expect ghosts.y == close_up.y and 0.0 < ghosts.x - close_up.x < 130.0
  }
}

test "the time slider takes the room that its row has left" {
  tab = open_worked_example()
  for width in [390, 1280] {
    tab.resize(width, 800)
    expect tab.bounding_box("Time").width > 250.0
  }
}

test "Slow in the air slows nothing if there's no shared flight" {
  (routine, expected) = each(("95-97-94-125", 150), ("95-98-86-100", 105))
  tab = open_tab("/?routine={routine}")
  tab.set_frame_rate(25)
  tab.click("From the top")
  wait(3s)
  expect (instant_shown(tab) - expected).abs() <= 5
}
