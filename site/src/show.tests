import random
import test_tabs { BoundingBox, BrowserTab, css, open_tab, wait }
import ./driving { open_on_a_phone }
import ./reading { instant_shown, settings }

with test_tabs

fn press_keys(tab: BrowserTab, key: Str, times: Int) {
  for _ in 0..times { tab.press(key) }
}

// Back has to go through these routines, from the last to the first, and Forward to retrace them.
fn expect_history(tab: BrowserTab, routines: [Text]) {
  for i, routine in reverse routines {
    expect settings(tab) == routine
    if i > 0 { tab.back() }
  }

  for routine in routines[1..] {
    tab.forward()
    expect settings(tab) == routine
  }
}

test "Back undoes the keys on one slider at a time, and recovers a winning routine" {
  tab = open_tab("/")
  tab.focus("Galla lets go at")
  press_keys(tab, "right", 5)
  tab.press("tab")
  press_keys(tab, "right", 8)
  tab.press("tab")
  press_keys(tab, "right", 6)
  wait(40s)
  press_keys(tab, "shift+tab", 2)
  tab.press("home")
  expect_history(tab, [
    "95-98-86-100", "95-103-86-100", "95-103-94-100", "95-103-94-106", "95-75-94-106",
  ])
}

test "a run of keys ends when the focus leaves its slider, but not at a pause" {
  tab = open_tab("/")
  tab.focus("Galla lets go at")
  press_keys(tab, "right", 5)
  tab.press("tab")
  tab.press("shift+tab")
  tab.press("right")
  wait(40s)
  tab.press("right")
  expect_history(tab, ["95-98-86-100", "95-103-86-100", "95-105-86-100"])
}

// Two sliders are enough, and random acts then often meet on one.
table Slider | label: Str {
  hers       | "Galla lets go at"
  his        | "Teo lets go at"
}

type Act =
  | key(Slider, is_right: Bool)
  | drag(Slider, is_by_finger: Bool)
  | press_elsewhere
  | leave_the_slider
  | pause
  | reset
  | back
  | forward

fn draw_act(edit chance: random.Rng) -> Act {
  (slider, either) = (Slider.all[chance.below(2)], chance.below(2) == 0)
  match chance.below(12) {
    0..=3 => :key(slider, is_right: either)
    4..=5 => :drag(slider, is_by_finger: either)
    6 => :press_elsewhere
    7 => :leave_the_slider
    8 => :pause
    9 => :reset
    10 => :back
    else => :forward
  }
}

// The browser's history as README.md describes it, and the slider whose run of keys is going on.
type History { routines: List<Text> = ["95-98-86-100"], at: Int = 0, run: Slider? = none }

fn History.record(edit self, routine: Text, run: Slider? = none) {
  if routine == @routines[@at] { return }
  if run is none or run != @run { @at += 1 }
  @routines = @routines[..@at] + [routine]
  @run = run
}

// It ends in the half of the slider where the thumb wasn't.
fn drag(tab: BrowserTab, slider: Slider, is_by_finger: Bool) {
  before = tab.value(slider.label)
  width = tab.bounding_box(slider.label).width
  (from, to) = (0.5 * width, if before.size == 2 { 0.8 * width } else { 0.2 * width })
  if is_by_finger {
    tab.finger_down(slider.label, from, 12.0)
    tab.finger_move(slider.label, to, 12.0)
    tab.finger_up()
  } else {
    tab.point_at(slider.label, from, 12.0)
    tab.pointer_down()
    for x in [0.6 * width, to] { tab.point_at(slider.label, x, 12.0) }
    tab.pointer_up()
  }

  expect tab.value(slider.label) != before
}

fn expect_steps_of(acts: [Act]) {
  tab = open_tab("/")
  var history = History {}
  for act in acts {
    match act {
      :key(slider, is_right) => {
        tab.press_in(slider.label, if is_right { "right" } else { "left" })
        history.record(settings(tab), run: slider)
      }
      :drag(slider, is_by_finger) => {
        drag(tab, slider, is_by_finger)
        history.record(settings(tab))
      }
      :press_elsewhere => {
        tab.finger_down(css("#border .scrubber"), 100.0, 0.0)
        tab.finger_move(css("#border .scrubber"), 300.0, 0.0)
        tab.finger_up()
      }
      :leave_the_slider => tab.focus("Show me")
      :pause => wait(40s)
      :reset => if tab.is_enabled("Back to their usual routine") {
        tab.click("Back to their usual routine")
        history.record("95-98-86-100")
      }
      :back => if history.at > 0 {
        tab.back()
        history = History { ..history, at: history.at - 1, run: none }
      }
      :forward => if history.at < history.routines.size - 1 {
        tab.forward()
        history = History { ..history, at: history.at + 1, run: none }
      }
    }

    if history.run is some(slider) and not tab.is_focused(slider.label) { history.run = none }
    expect settings(tab) == history.routines[history.at]
  }

  for _ in history.at + 1..history.routines.size { tab.forward() }
  expect_history(tab, history.routines)
}

test "each drag, button or run of keys is one step, whatever comes between them" {
  set_time_limit(120s)
  var chance = random.new(each(0..8)), acts = List<Act>()
  for _ in 0..16 { acts.push(draw_act(edit chance)) }
  expect_steps_of(acts)
}

test "only a change of focus or of routine splits a run of keys" {
  set_time_limit(120s)
  between = each<List<Act>>(
    [:press_elsewhere],
    [:drag(:his, is_by_finger: false)],
    [:drag(:his, is_by_finger: true)],
    [:drag(:hers, is_by_finger: true)],
    [:back, :forward],
    // This run ends where it began, so Back doesn't change the routine.
    [:key(:his, is_right: false), :back],
  )
  key = Act.key(:his, is_right: true)
  expect_steps_of([key] + between + [key, key])
}

// Puts a finger near a control's left end, swipes 150 px down, and expects the page to scroll.
fn scroll_from(tab: BrowserTab, control: BoundingBox, aside: F64 = 0.0) {
  page = css("main")
  (x, y) = (control.x + 20.0, control.y + control.height / 2.0 - tab.bounding_box(page).y)
  tab.scroll_by(page, 0.0, control.y - 200.0)
  top = tab.bounding_box(page).y
  tab.finger_down(page, x, y)
  tab.finger_move(page, x + aside, y + 150.0)
  tab.finger_up()
  expect tab.bounding_box(page).y > top + 50.0
}

test "a scroll that starts on a slider leaves the encore won, and the clock where it was" {
  set_time_limit(120s)
  tab = open_on_a_phone("/")
  for _ in 0..6 { tab.tap("Next") }
  tab.tap("Show me")
  tab.type("Time", "100")
  for slider in ["Teo lets go at", "Time"] {
    scroll_from(tab, tab.bounding_box(slider))
    expect settings(tab) == "95-103-94-106" and tab.address() == "/?routine=95-103-94-106"
    expect tab.is_visible("“Same time tomorrow?” she says.")
    expect tab.texts(css("#clock")) == ["2.00 s"] and tab.value("Time") == "100"
  }

  expect_history(tab, ["95-98-86-100", "95-103-94-106"])
}

// There's a step to go forward to, and the swipes are both straight and slanting.
test "a scroll from anything that can be dragged changes nothing, and play goes on" {
  set_time_limit(120s)
  (plays, aside) = each((false, 0.0), (false, 90.0), (true, 0.0))
  tab = open_on_a_phone("/")
  tab.set_frame_rate(4)
  tab.type("Teo starts from", "90")
  tab.type("Teo lets go at", "110")
  tab.back()
  draggable = css("input[type=range], .scrubber")
  for i in 0..tab.count(draggable) {
    tab.type("Time", "90")
    if plays { tab.press_in("Play", "enter") }
    scroll_from(tab, tab.bounding_boxes(draggable)[i], aside: aside)
    expect settings(tab) == "95-98-90-100" and tab.address() == "/?routine=95-98-90-100"
    wait(600ms)
    now = instant_shown(tab)
    expect if plays { 90 < now < 110 and tab.is_visible("Pause") } else { now == 90 }
  }

  tab.forward()
  expect_history(tab, ["95-98-86-100", "95-98-90-100", "95-98-90-110"])
}

test "a scroll doesn't end a run of keys" {
  tab = open_on_a_phone("/")
  tab.press_in("Teo lets go at", "right")
  scroll_from(tab, tab.bounding_box("Teo lets go at"))
  tab.press("right")
  expect_history(tab, ["95-98-86-100", "95-98-86-102"])
}

test "a pinch with a finger on each of two sliders changes nothing" {
  tab = open_on_a_phone("/")
  tab.finger_down("Teo lets go at", 20.0, 12.0)
  tab.finger_down("Teo starts from", 20.0, 12.0, finger: 2)
  tab.cancel_touch()
  expect settings(tab) == "95-98-86-100" and tab.address() == "/"
}

test "a sideways drag or a tap sets a slider, and each is one step" {
  tab = open_on_a_phone("/?routine=95-103-94-106")
  width = tab.bounding_box("Teo lets go at").width
  tab.finger_down("Teo lets go at", 8.0 + (width - 16.0) * 31.0 / 50.0, 12.0)
  expect tab.texts(css("#outcome dd")) == ["brush", "catches", "catches"]
  tab.finger_move("Teo lets go at", width, 12.0)
  expect settings(tab) == "95-103-94-125" and tab.has_text(css("#outcome .teo"), "misses")
  tab.finger_up()
  tab.finger_down("Teo starts from", 2.0, 12.0)
  tab.finger_up()
  expect_history(tab, ["95-103-94-106", "95-103-94-125", "95-103-75-125"])

  tab.finger_down("Time", 2.0, 12.0)
  tab.finger_up()
  expect tab.texts(css("#clock")) == ["0.00 s"]
}
