import random
import test_tabs { BrowserTab, css, open_tab, wait }
import ./driving { open_on_a_phone }
import ./reading { clock, instant_shown, settings }

with test_tabs

fn press_keys(tab: BrowserTab, key: Str, times: Int) {
  for _ in 0..times { tab.press(key) }
}

// Back has to go through these routines, from the last to the first, and Forward to retrace them.
pub fn expect_history(tab: BrowserTab, routines: [Text]) {
  for i, routine in reverse routines {
    expect settings(tab) == routine
    if i > 0 { tab.back() }
  }

  for routine in routines[1..] {
    tab.forward()
    expect settings(tab) == routine
  }
}

test "Back undoes the keys on one slider at a time, and recovers a winning routine" {
  tab = open_tab("/")
  tab.focus("Galla lets go at")
  press_keys(tab, "right", 5)
  tab.press("tab")
  press_keys(tab, "right", 8)
  tab.press("tab")
  press_keys(tab, "right", 6)
  wait(40s)
  press_keys(tab, "shift+tab", 2)
  tab.press("home")
  expect_history(tab, [
    "95-98-86-100", "95-103-86-100", "95-103-94-100", "95-103-94-106", "95-75-94-106",
  ])
}

test "a run of keys ends when the focus leaves its slider, but not at a pause" {
  tab = open_tab("/")
  tab.focus("Galla lets go at")
  press_keys(tab, "right", 5)
  tab.press("tab")
  tab.press("shift+tab")
  tab.press("right")
  wait(40s)
  tab.press("right")
  expect_history(tab, ["95-98-86-100", "95-103-86-100", "95-105-86-100"])
}

// Two sliders are enough, and random acts then often meet on one.
table Slider | label: Str {
  hers       | "Galla lets go at"
  his        | "Teo lets go at"
}

type Act =
  | key(Slider, is_right: Bool)
  | set(Slider, to: Int)
  | drag(Slider, is_by_finger: Bool)
  | press_elsewhere
  | leave_the_slider
  | pause
  | show_me
  | reset(is_by_key: Bool)
  | reload
  | back
  | forward

fn draw_act(edit chance: random.Rng) -> Act {
  (slider, either) = (Slider.all[chance.below(2)], chance.below(2) == 0)
  match chance.below(12) {
    0..=3 => :key(slider, is_right: either)
    4..=5 => :drag(slider, is_by_finger: either)
    6 => :press_elsewhere
    7 => :leave_the_slider
    8 => :pause
    9 => :reset(is_by_key: false)
    10 => :back
    else => :forward
  }
}

// The browser's history as README.md describes it, and the slider whose run of keys is going on.
type History { routines: List<Text> = ["95-98-86-100"], at: Int = 0, run: Slider? = none }

fn History.record(edit self, routine: Text, run: Slider? = none) {
  if routine == @routines[@at] { return }
  if run is none or run != @run { @at += 1 }
  @routines = @routines[..@at] + [routine]
  @run = run
}

// It ends in the half of the slider where the thumb wasn't.
fn drag(tab: BrowserTab, slider: Slider, is_by_finger: Bool) {
  before = tab.value(slider.label)
  width = tab.bounding_box(slider.label).width
  (from, to) = (0.5 * width, if before.size == 2 { 0.8 * width } else { 0.2 * width })
  if is_by_finger {
    tab.finger_down(slider.label, from, 12.0)
    tab.finger_move(slider.label, to, 12.0)
    tab.finger_up()
  } else {
    tab.point_at(slider.label, from, 12.0)
    tab.pointer_down()
    for x in [0.6 * width, to] { tab.point_at(slider.label, x, 12.0) }
    tab.pointer_up()
  }

  expect tab.value(slider.label) != before
}

const reset_button = "Back to their usual routine"

// The tab has to be on the usual routine, with nothing to go back to.
fn expect_steps_of(tab: BrowserTab, acts: [Act]) {
  first_address = tab.address()
  var history = History {}
  for act in acts {
    match act {
      :key(slider, is_right) => {
        tab.press_in(slider.label, if is_right { "right" } else { "left" })
        history.record(settings(tab), run: slider)
      }
      :set(slider, to) => {
        tab.type(slider.label, "{to}")
        history.record(settings(tab), run: slider)
      }
      :drag(slider, is_by_finger) => {
        drag(tab, slider, is_by_finger)
        history.record(settings(tab))
      }
      :press_elsewhere => {
        tab.finger_down(css("#border .scrubber"), 100.0, 0.0)
        tab.finger_move(css("#border .scrubber"), 300.0, 0.0)
        tab.finger_up()
      }
      :leave_the_slider => tab.focus("Show me")
      :pause => wait(40s)
      :show_me => {
        tab.press_in("Show me", "enter")
        history.record(settings(tab))
      }
      :reset(is_by_key) => if tab.is_enabled(reset_button) {
        if is_by_key { tab.press_in(reset_button, "enter") } else { tab.click(reset_button) }
        history.record("95-98-86-100")
      }
      :reload => {
        tab.reload()
        history.run = none
      }
      :back => if history.at > 0 {
        tab.back()
        history = History { ..history, at: history.at - 1, run: none }
      }
      :forward => if history.at < history.routines.size - 1 {
        tab.forward()
        history = History { ..history, at: history.at + 1, run: none }
      }
    }

    if history.run is some(slider) and not tab.is_focused(slider.label) { history.run = none }
    expect settings(tab) == history.routines[history.at]
    expect tab.address()
      == if history.at == 0 { first_address } else { "/?routine={settings(tab)}" }
  }

  for _ in history.at + 1..history.routines.size { tab.forward() }
  expect_history(tab, history.routines)
}

test "each drag, button or run of keys is one step, whatever comes between them" {
  set_time_limit(120s)
  var chance = random.new(each(0..8)), acts = List<Act>()
  for _ in 0..16 { acts.push(draw_act(edit chance)) }
  expect_steps_of(open_tab("/"), acts)
}

test "only a change of focus or of routine splits a run of keys" {
  set_time_limit(120s)
  between = each<List<Act>>(
    [:press_elsewhere],
    [:drag(:his, is_by_finger: false)],
    [:drag(:his, is_by_finger: true)],
    [:drag(:hers, is_by_finger: true)],
    [:back, :forward],
    // This run ends where it began, so Back doesn't change the routine.
    [:key(:his, is_right: false), :back],
  )
  key = Act.key(:his, is_right: true)
  expect_steps_of(open_tab("/"), [key] + between + [key, key])
}

test "the address always has the routine, and Back undoes a button" {
  set_time_limit(120s)
  tab = open_tab("/")
  for _ in 0..3 { tab.click("Next") }
  var acts: List<Act> = [:set(:his, to: 80)]
  for release in [81, 82] {
    acts += each<List<Act>>(
      [:set(:his, to: release)],
      [:show_me, :back, :forward],
      [:reset(is_by_key: true), :back, :forward],
      [:reload],
    )
  }

  expect_steps_of(tab, acts)
}

test "a sideways drag or a tap sets a slider, and each is one step" {
  tab = open_on_a_phone("/?routine=95-103-94-106")
  width = tab.bounding_box("Teo lets go at").width
  tab.finger_down("Teo lets go at", 8.0 + (width - 16.0) * 31.0 / 50.0, 12.0)
  expect tab.texts(css("#outcome dd")) == ["brush", "catches", "catches"]
  tab.finger_move("Teo lets go at", width, 12.0)
  expect settings(tab) == "95-103-94-125" and tab.has_text(css("#outcome .teo"), "misses")
  tab.finger_up()
  tab.finger_down("Teo starts from", 2.0, 12.0)
  tab.finger_up()
  expect_history(tab, ["95-103-94-106", "95-103-94-125", "95-103-75-125"])

  tab.finger_down("Time", 2.0, 12.0)
  tab.finger_up()
  expect tab.texts(css("#clock")) == ["0.00 s"]
}

test "Back recovers a winning routine that Show me has replaced" {
  tab = open_tab("/?routine=93-95-91-97")
  for _ in 0..5 { tab.click("Next") }
  expect tab.is_visible("Thirty years. His hand is warm.")
  tab.click("Show me")
  expect tab.value("Teo lets go at") == "103"
  tab.back()
  expect tab.texts(css(".sliders .number")) == ["9.3 m", "1.90 s", "9.1 m", "1.94 s"]
}

test "Back and Forward change the routine, and leave the switch alone" {
  set_time_limit(120s)
  (link, is_on) = each(("/?routine=93-95-91-97", true), ("/?routine=93-95-91-97&ghosts=on", false))
  tab = open_tab(link)
  tab.type("Teo lets go at", "80")
  tab.click("Ghosts")
  if each(false, true) { tab.reload() }
  tab.back()
  expect settings(tab) == "93-95-91-97" and tab.is_checked("Ghosts") == is_on
  tab.reload()
  expect settings(tab) == "93-95-91-97" and tab.is_checked("Ghosts") == is_on

  tab.click("Ghosts")
  tab.forward()
  expect settings(tab) == "93-95-91-80" and tab.is_checked("Ghosts") != is_on
  expect tab.address().ends_with("&ghosts=on") != is_on
}

// Presses the middle of "Teo lets go at", and leaves the button down this far from its right end.
fn drag_to_the_right_end(tab: BrowserTab, beyond: F64 = 0.0, above: F64 = 0.0) {
  width = tab.bounding_box("Teo lets go at").width
  tab.point_at("Teo lets go at", width / 2.0, 12.0)
  tab.pointer_down()
  tab.point_at("Teo lets go at", width + beyond, 12.0 - above)
}

test "the outcome follows a drag before the address does, and it's no step if it comes back" {
  tab = open_tab("/")
  tab.type("Teo starts from", "90")
  drag_to_the_right_end(tab)
  expect tab.texts(css("#outcome dd")) == ["never pass", "catches", "misses by 2.18 m"]
  expect tab.address() == "/?routine=95-98-90-100"
  tab.point_at("Teo lets go at", tab.bounding_box("Teo lets go at").width / 2.0, 12.0)
  tab.pointer_up()
  expect_history(tab, ["95-98-86-100", "95-98-90-100"])
}

test "a drag that's let go far from its slider is a step, and the next key is another" {
  tab = open_tab("/")
  drag_to_the_right_end(tab, beyond: 300.0, above: 200.0)
  tab.pointer_up()
  expect tab.address() == "/?routine=95-98-86-125"
  tab.press("left")
  expect tab.address() == "/?routine=95-98-86-124"
  expect_history(tab, ["95-98-86-100", "95-98-86-125", "95-98-86-124"])
}

test "a flip of Ghosts during a drag reaches the address without the drag" {
  tab = open_tab("/")
  drag_to_the_right_end(tab)
  tab.press_in("Ghosts", "space")
  expect settings(tab) == "95-98-86-125" and tab.address() == "/?routine=95-98-86-100&ghosts=on"
  tab.pointer_up()
  expect tab.address() == "/?routine=95-98-86-125&ghosts=on"
  tab.back()
  expect settings(tab) == "95-98-86-100" and tab.is_checked("Ghosts")
}

test "Show me plays from the top each time, but is only a step when it changes the routine" {
  tab = open_tab("/")
  tab.set_frame_rate(10)
  for _ in 0..3 { tab.click("Next") }
  for _ in 0..2 {
    tab.click("Show me")
    expect settings(tab) == "93-110-91-99" and clock(tab) == "0.00 s"
    wait(1s)
    expect instant_shown(tab) > 25 and tab.is_visible("Pause")
  }

  tab.back()
  wait(1s)
  expect settings(tab) == "95-98-86-100" and clock(tab) == "2.20 s"
  expect tab.is_visible("Play") and tab.is_visible("4 of 7")
}
