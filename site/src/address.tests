import test_tabs { css, open_tab, wait }
import ./reading { clock, settings }

test "every routine reads back as it was written" (routine: Routine) {
  expect read_routine(write_routine(routine)) == routine
}

test "a routine survives a reload, until it's reset" with test_tabs {
  tab = open_tab("/")
  tab.type("Teo starts from", "80")
  wait(1s)
  expect tab.address().ends_with("/?routine=95-98-80-100")
  tab.reload()
  expect tab.texts(css(".sliders .number")) == ["9.5 m", "1.96 s", "8.0 m", "2.00 s"]

  tab.click("Back to their usual routine")
  wait(1s)
  tab.reload()
  expect tab.value("Teo starts from") == "86" and tab.is_disabled("Back to their usual routine")
}

test "a damaged address opens the usual routine" with test_tabs {
  tab = open_tab("/?routine={each("", "80-90-80", "80-90-80-126", "80-x-80-90", "80-90-80-90-1")}")
  expect tab.texts(css(".sliders .number")) == ["9.5 m", "1.96 s", "8.6 m", "2.00 s"]
}

test "a reload keeps a run of quick changes" with test_tabs {
  tab = open_tab("/")
  for release in 87..=89 {
    tab.type("Teo lets go at", "{release}")
    wait(300ms)
  }

  tab.reload()
  expect tab.value("Teo lets go at") == "89"
}

test "Ghosts is off at first, and in a link that doesn't ask for it" with test_tabs {
  tab = open_tab(each("/", "/?routine=93-95-91-97", "/?ghosts=", "/?ghosts=off"))
  expect not tab.is_checked("Ghosts")
}

test "a link or a reload keeps the switch, on or off" with test_tabs {
  tab = open_tab("/")
  tab.click("Ghosts")
  expect tab.address() == "/?routine=95-98-86-100&ghosts=on"
  expect open_tab(tab.address(), browser: "a friend's").is_checked("Ghosts")
  tab.reload()
  expect tab.is_checked("Ghosts")
  tab.click("Ghosts")
  tab.reload()
  expect not tab.is_checked("Ghosts") and tab.address() == "/?routine=95-98-86-100"
}

test "a flip in a run of quick changes loses none of them" with test_tabs {
  tab = open_tab("/?routine=93-95-91-97")
  for release in 80..=89 {
    tab.type("Teo lets go at", "{release}")
    if release is 84 | 86 | 89 { tab.press_in("Ghosts", "space") }
  }

  wait(1s)
  expect settings(tab) == "93-95-91-89" and tab.address() == "/?routine=93-95-91-89&ghosts=on"
}

test "the address keeps neither the clock, the caption, the viewer nor the other switches"
    with test_tabs {
  tab = open_tab("/?routine=95-103-94-106")
  for _ in 0..4 { tab.click("Next") }
  for control in ["Close up", "Slow in the air", "Travel with Teo"] { tab.click(control) }
  tab.type("Time", "30")
  expect tab.address() == "/?routine=95-103-94-106"
  tab.reload()
  expect settings(tab) == "95-103-94-106" and clock(tab) == "2.22 s" and tab.is_visible("1 of 7")
  expect not tab.is_checked("Close up") and tab.is_checked("Slow in the air")
  expect tab.texts(css("#traveler figcaption")) == ["As Galla sees it"]
}

test "an address whose routine is out of range still turns the ghosts on" with test_tabs {
  tab = open_tab("/?routine=95-98-86-126&ghosts=on")
  expect settings(tab) == "95-98-86-100" and clock(tab) == "2.20 s" and tab.is_checked("Ghosts")
  expect tab.texts(css("#fall")) == ["Both have fallen 0.20 m below their ghosts."]
  tab.click("Ghosts")
  expect tab.address() == "/?routine=95-98-86-100"
}
