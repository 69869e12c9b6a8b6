import test_tabs { BoundingBox, BrowserTab, css, wait }
import ./driving { mosaic, open_on_a_phone, open_worked_example, press }
import ./history { expect_history }
import ./point { Point }
import ./reading { clock, instant_shown, settings }

with test_tabs

test "time stays put once the button is let go" {
  tab = open_worked_example()
  press(tab, "border", 490.0, 0.0)
  tab.pointer_up()
  tab.point_at(mosaic("border"), 100.0, 0.0)
  expect tab.value("Time") == "110"
}

test "a second finger is ignored, and an interrupted touch puts time back" {
  tab = open_worked_example()
  tab.type("Time", "30")
  tab.finger_down(mosaic("border"), 490.0, 0.0)
  tab.finger_down(mosaic("border"), 800.0, 0.0, finger: 2)
  expect tab.value("Time") == "110"
  tab.cancel_touch()
  expect tab.value("Time") == "30"

  tab.finger_down(mosaic("border"), 100.0, 0.0)
  tab.finger_move(mosaic("border"), 490.0, 0.0)
  expect tab.value("Time") == "110"
}

test "a touch holds a performance still, and it plays on if the touch is canceled" {
  tab = open_worked_example()
  tab.click("From the top")
  tab.finger_down(mosaic("border"), 490.0, 0.0)
  expect tab.is_visible("Play")
  tab.cancel_touch()
  expect tab.is_visible("Pause")
}

test "a pinch that spans two mosaics leaves time where it was" {
  tab = open_worked_example()
  tab.type("Time", "30")
  tab.finger_down(mosaic("audience"), 22.6, -606.0)
  tab.finger_down(mosaic("traveler"), 744.0, 87.0, finger: 2)
  tab.cancel_touch()
  expect tab.value("Time") == "30"
}

// Each mosaic, with its places for the middles of instants 110 and 115.
const landmarks: List<(Text, Point, Point)> = [
  ("audience", Point(22.6, -606.0), Point(102.2, -598.0)),
  ("border", Point(490.0, 0.0), Point(540.0, 0.0)),
  ("traveler", Point(36.4, -37.4), Point(-107.9, -73.0)),
]

test "only the first finger holds the clock, whichever mosaics two of them are on" {
  set_time_limit(120s)
  tab = open_worked_example()
  (first, early, late) = each(landmarks)
  for (second, at, _) in landmarks {
    tab.type("Time", "30")
    tab.finger_down(mosaic(first), early.x, early.y)
    tab.finger_down(mosaic(second), at.x + 200.0, at.y, finger: 2)
    expect tab.value("Time") == "110"
    tab.cancel_touch()
    expect tab.value("Time") == "30"

    // The clock is free again afterward.
    tab.finger_down(mosaic(first), late.x, late.y)
    tab.finger_up()
    expect tab.value("Time") == "115"
  }
}

// That's all that the page hears if something else, such as a menu, swallows the release.
test "time stays put once the browser has taken the pointer away" {
  tab = open_worked_example()
  (name, early, late) = each(landmarks)
  press(tab, name, early.x, early.y)
  tab.fire_event(mosaic(name), "lostpointercapture")
  tab.point_at(mosaic(name), late.x, late.y)
  expect tab.value("Time") == "110"
}

test "a press with Control, which opens a menu on a Mac, starts no drag" {
  tab = open_worked_example()
  tab.key_down("Control")
  press(tab, "border", 490.0, 0.0)
  tab.point_at(mosaic("border"), 100.0, 0.0)
  expect tab.value("Time") == "105"
}

// Puts a finger near a control's left end, swipes 150 px down, and expects the page to scroll.
fn scroll_from(tab: BrowserTab, control: BoundingBox, aside: F64 = 0.0) {
  page = css("main")
  (x, y) = (control.x + 20.0, control.y + control.height / 2.0 - tab.bounding_box(page).y)
  tab.scroll_by(page, 0.0, control.y - 200.0)
  top = tab.bounding_box(page).y
  tab.finger_down(page, x, y)
  tab.finger_move(page, x + aside, y + 150.0)
  tab.finger_up()
  expect tab.bounding_box(page).y > top + 50.0
}

test "a scroll that starts on a slider leaves the encore won, and the clock where it was" {
  set_time_limit(120s)
  tab = open_on_a_phone("/")
  for _ in 0..6 { tab.tap("Next") }
  tab.tap("Show me")
  tab.type("Time", "100")
  for slider in ["Teo lets go at", "Time"] {
    scroll_from(tab, tab.bounding_box(slider))
    expect settings(tab) == "95-103-94-106" and tab.address() == "/?routine=95-103-94-106"
    expect tab.is_visible("“Same time tomorrow?” she says.")
    expect tab.texts(css("#clock")) == ["2.00 s"] and tab.value("Time") == "100"
  }

  expect_history(tab, ["95-98-86-100", "95-103-94-106"])
}

// There's a step to go forward to, and the swipes are both straight and slanting.
test "a scroll from anything that can be dragged changes nothing, and play goes on" {
  set_time_limit(120s)
  (plays, aside) = each((false, 0.0), (false, 90.0), (true, 0.0))
  tab = open_on_a_phone("/")
  tab.set_frame_rate(4)
  tab.type("Teo starts from", "90")
  tab.type("Teo lets go at", "110")
  tab.back()
  draggable = css("input[type=range], .scrubber")
  for i in 0..tab.count(draggable) {
    tab.type("Time", "90")
    if plays { tab.press_in("Play", "enter") }
    scroll_from(tab, tab.bounding_boxes(draggable)[i], aside: aside)
    expect settings(tab) == "95-98-90-100" and tab.address() == "/?routine=95-98-90-100"
    wait(600ms)
    now = instant_shown(tab)
    expect if plays { 90 < now < 110 and tab.is_visible("Pause") } else { now == 90 }
  }

  tab.forward()
  expect_history(tab, ["95-98-86-100", "95-98-90-100", "95-98-90-110"])
}

test "a scroll doesn't end a run of keys" {
  tab = open_on_a_phone("/")
  tab.press_in("Teo lets go at", "right")
  scroll_from(tab, tab.bounding_box("Teo lets go at"))
  tab.press("right")
  expect_history(tab, ["95-98-86-100", "95-98-86-102"])
}

test "a pinch with a finger on each of two sliders changes nothing" {
  tab = open_on_a_phone("/")
  tab.finger_down("Teo lets go at", 20.0, 12.0)
  tab.finger_down("Teo starts from", 20.0, 12.0, finger: 2)
  tab.cancel_touch()
  expect settings(tab) == "95-98-86-100" and tab.address() == "/"
}

test "a canceled touch doesn't undo a button or Back that came while the finger was down" {
  tab = open_on_a_phone("/")
  tab.type("Teo starts from", "90")
  tab.type("Time", "30")
  tab.finger_down("Teo lets go at", 2.0, 12.0)
  expect settings(tab) == "95-98-90-75"
  if each(false, true) { tab.back() } else { tab.press_in("Back to their usual routine", "enter") }
  tab.cancel_touch()
  expect settings(tab) == "95-98-86-100" and clock(tab) == "0.60 s"
}
