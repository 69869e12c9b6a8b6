// What a pointer that holds the clock does to other pointers, and how it lets go.
import test_tabs { BoundingBox, BrowserTab, css, wait }
import ./driving { open_on_a_phone }
import ./history { expect_history }
import ./reading { instant_shown, settings }

with test_tabs

// Puts a finger near a control's left end, swipes 150 px down, and expects the page to scroll.
fn scroll_from(tab: BrowserTab, control: BoundingBox, aside: F64 = 0.0) {
  page = css("main")
  (x, y) = (control.x + 20.0, control.y + control.height / 2.0 - tab.bounding_box(page).y)
  tab.scroll_by(page, 0.0, control.y - 200.0)
  top = tab.bounding_box(page).y
  tab.finger_down(page, x, y)
  tab.finger_move(page, x + aside, y + 150.0)
  tab.finger_up()
  expect tab.bounding_box(page).y > top + 50.0
}

test "a scroll that starts on a slider leaves the encore won, and the clock where it was" {
  set_time_limit(120s)
  tab = open_on_a_phone("/")
  for _ in 0..6 { tab.tap("Next") }
  tab.tap("Show me")
  tab.type("Time", "100")
  for slider in ["Teo lets go at", "Time"] {
    scroll_from(tab, tab.bounding_box(slider))
    expect settings(tab) == "95-103-94-106" and tab.address() == "/?routine=95-103-94-106"
    expect tab.is_visible("“Same time tomorrow?” she says.")
    expect tab.texts(css("#clock")) == ["2.00 s"] and tab.value("Time") == "100"
  }

  expect_history(tab, ["95-98-86-100", "95-103-94-106"])
}

// There's a step to go forward to, and the swipes are both straight and slanting.
test "a scroll from anything that can be dragged changes nothing, and play goes on" {
  set_time_limit(120s)
  (plays, aside) = each((false, 0.0), (false, 90.0), (true, 0.0))
  tab = open_on_a_phone("/")
  tab.set_frame_rate(4)
  tab.type("Teo starts from", "90")
  tab.type("Teo lets go at", "110")
  tab.back()
  draggable = css("input[type=range], .scrubber")
  for i in 0..tab.count(draggable) {
    tab.type("Time", "90")
    if plays { tab.press_in("Play", "enter") }
    scroll_from(tab, tab.bounding_boxes(draggable)[i], aside: aside)
    expect settings(tab) == "95-98-90-100" and tab.address() == "/?routine=95-98-90-100"
    wait(600ms)
    now = instant_shown(tab)
    expect if plays { 90 < now < 110 and tab.is_visible("Pause") } else { now == 90 }
  }

  tab.forward()
  expect_history(tab, ["95-98-86-100", "95-98-90-100", "95-98-90-110"])
}

test "a scroll doesn't end a run of keys" {
  tab = open_on_a_phone("/")
  tab.press_in("Teo lets go at", "right")
  scroll_from(tab, tab.bounding_box("Teo lets go at"))
  tab.press("right")
  expect_history(tab, ["95-98-86-100", "95-98-86-102"])
}

test "a pinch with a finger on each of two sliders changes nothing" {
  tab = open_on_a_phone("/")
  tab.finger_down("Teo lets go at", 20.0, 12.0)
  tab.finger_down("Teo starts from", 20.0, 12.0, finger: 2)
  tab.cancel_touch()
  expect settings(tab) == "95-98-86-100" and tab.address() == "/"
}
