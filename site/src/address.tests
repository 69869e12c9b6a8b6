import test_tabs { css, open_tab, wait }
import ./reading { settings }

test "every routine reads back as it was written" (routine: Routine) {
  expect read_routine(write_routine(routine)) == routine
}

test "a routine survives a reload, until it's reset" with test_tabs {
  tab = open_tab("/")
  tab.type("Teo starts from", "80")
  wait(1s)
  expect tab.address().ends_with("/?routine=95-98-80-100")
  tab.reload()
  expect tab.texts(css(".sliders .number")) == ["9.5 m", "1.96 s", "8.0 m", "2.00 s"]

  tab.click("Back to their usual routine")
  wait(1s)
  tab.reload()
  expect tab.value("Teo starts from") == "86" and tab.is_disabled("Back to their usual routine")
}

test "a damaged address opens the usual routine" with test_tabs {
  tab = open_tab("/?routine={each("", "80-90-80", "80-90-80-126", "80-x-80-90", "80-90-80-90-1")}")
  expect tab.texts(css(".sliders .number")) == ["9.5 m", "1.96 s", "8.6 m", "2.00 s"]
}

test "Back recovers a winning routine that Show me has replaced" with test_tabs {
  tab = open_tab("/?routine=93-95-91-97")
  for _ in 0..5 { tab.click("Next") }
  expect tab.is_visible("Thirty years. His hand is warm.")
  tab.click("Show me")
  expect tab.value("Teo lets go at") == "103"
  tab.back()
  expect tab.texts(css(".sliders .number")) == ["9.3 m", "1.90 s", "9.1 m", "1.94 s"]
}

test "a reload keeps a run of quick changes" with test_tabs {
  tab = open_tab("/")
  for release in 87..=89 {
    tab.type("Teo lets go at", "{release}")
    wait(300ms)
  }

  tab.reload()
  expect tab.value("Teo lets go at") == "89"
}

type Act = slide | show_me | reset | reload

test "the address always has the routine, and Back undoes a button" with test_tabs {
  set_time_limit(120s)
  tab = open_tab("/")
  for _ in 0..3 { tab.click("Next") }
  for i, act in [Act.slide, each(Act.all), each(Act.all)] {
    before = settings(tab)
    match act {
      :slide => tab.type("Teo lets go at", "{80 + i}")
      :show_me => tab.press_in("Show me", "enter")
      :reset if tab.is_disabled("Back to their usual routine") => continue
      :reset => tab.press_in("Back to their usual routine", "enter")
      :reload => tab.reload()
    }

    after = settings(tab)
    expect tab.address() == "/?routine={after}"
    if act == :slide or after == before { continue }

    tab.back()
    expect settings(tab) == before
    tab.forward()
    expect settings(tab) == after
  }
}

test "Ghosts is off at first, and in a link that doesn't ask for it" with test_tabs {
  tab = open_tab(each("/", "/?routine=93-95-91-97", "/?ghosts=", "/?ghosts=off"))
  expect not tab.is_checked("Ghosts")
}

test "a link or a reload keeps the switch, on or off" with test_tabs {
  tab = open_tab("/")
  tab.click("Ghosts")
  expect tab.address() == "/?routine=95-98-86-100&ghosts=on"
  expect open_tab(tab.address(), browser: "a friend's").is_checked("Ghosts")
  tab.reload()
  expect tab.is_checked("Ghosts")
  tab.click("Ghosts")
  tab.reload()
  expect not tab.is_checked("Ghosts") and tab.address() == "/?routine=95-98-86-100"
}

test "Back and Forward change the routine, and leave the switch alone" with test_tabs {
  set_time_limit(120s)
  (link, is_on) = each(("/?routine=93-95-91-97", true), ("/?routine=93-95-91-97&ghosts=on", false))
  tab = open_tab(link)
  tab.type("Teo lets go at", "80")
  tab.click("Ghosts")
  if each(false, true) { tab.reload() }
  tab.back()
  expect settings(tab) == "93-95-91-97" and tab.is_checked("Ghosts") == is_on
  tab.reload()
  expect settings(tab) == "93-95-91-97" and tab.is_checked("Ghosts") == is_on

  tab.click("Ghosts")
  tab.forward()
  expect settings(tab) == "93-95-91-80" and tab.is_checked("Ghosts") != is_on
  expect tab.address().ends_with("&ghosts=on") != is_on
}

test "a flip in a run of quick changes loses none of them" with test_tabs {
  tab = open_tab("/?routine=93-95-91-97")
  for release in 80..=89 {
    tab.type("Teo lets go at", "{release}")
    if release is 84 | 86 | 89 { tab.press_in("Ghosts", "space") }
  }

  wait(1s)
  expect settings(tab) == "93-95-91-89" and tab.address() == "/?routine=93-95-91-89&ghosts=on"
}
