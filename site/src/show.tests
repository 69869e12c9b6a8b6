import test_tabs { BrowserTab, open_tab, wait }
import ./reading { settings }

with test_tabs

fn press_keys(tab: BrowserTab, key: Str, times: Int) {
  for _ in 0..times { tab.press(key) }
}

// Back has to go through these routines, from the last to the first, and Forward to retrace them.
fn expect_history(tab: BrowserTab, routines: [Text]) {
  for i, routine in reverse routines {
    expect settings(tab) == routine
    if i > 0 { tab.back() }
  }

  for routine in routines[1..] {
    tab.forward()
    expect settings(tab) == routine
  }
}

test "Back undoes the keys on one slider at a time, and recovers a winning routine" {
  tab = open_tab("/")
  tab.focus("Galla lets go at")
  press_keys(tab, "right", 5)
  tab.press("tab")
  press_keys(tab, "right", 8)
  tab.press("tab")
  press_keys(tab, "right", 6)
  wait(40s)
  press_keys(tab, "shift+tab", 2)
  tab.press("home")
  expect_history(tab, [
    "95-98-86-100", "95-103-86-100", "95-103-94-100", "95-103-94-106", "95-75-94-106",
  ])
}

test "a run of keys ends when the focus leaves its slider, but not at a pause" {
  tab = open_tab("/")
  tab.focus("Galla lets go at")
  press_keys(tab, "right", 5)
  tab.press("tab")
  tab.press("shift+tab")
  tab.press("right")
  wait(40s)
  tab.press("right")
  expect_history(tab, ["95-98-86-100", "95-103-86-100", "95-105-86-100"])
}
