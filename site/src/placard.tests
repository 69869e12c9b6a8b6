import test_tabs { BrowserTab, css, open_tab }
import ./driving { open_on_a_phone, open_worked_example }
import ./reading { number }

with test_tabs

fn open_at_caption(position: Int) -> BrowserTab {
  tab = open_worked_example()
  for _ in 1..position { tab.click("Next") }
  tab
}

test "the captions go forward and back, and stop at each end" {
  expect open_at_caption(1).is_disabled("Back")
  tab = open_at_caption(7)
  expect tab.is_visible("Encore") and tab.is_visible("7 of 7") and tab.is_disabled("Next")
  tab.click("Back")
  expect tab.is_visible("Close enough")
}

test "the second caption says that the pace changes too" {
  expect open_at_caption(2)
    .texts(css("#placard p"))[0]
    .ends_with("the path bends and the pace changes.")
}

test "the border marks the length to aim for, and reaching it is praised" {
  tab = open_at_caption(4)
  expect number(tab, "#border .aim", "width")
    == 50.0 * number(tab, "#border .tile:last-of-type", "width")
  expect tab.texts(css("#placard li")) == ["50 tiles (not yet)"]
    and not tab.is_visible(css(".praise"))
  tab.type("Galla lets go at", "110")
  expect tab.texts(css("#placard li")) == ["50 tiles (done)"] and tab.is_visible(css(".praise"))
}

test "a brush only wins if both reach the far bar" {
  tab = open_at_caption(6)
  tab.type("Galla lets go at", "85")
  tab.type("Teo lets go at", "87")
  expect tab.texts(css("#placard li")) == ["hands brush (done)", "both catch (not yet)"]
  expect not tab.is_visible("Thirty years. His hand is warm.")

  tab.type("Galla lets go at", "95")
  tab.type("Teo lets go at", "97")
  expect tab.is_visible("Thirty years. His hand is warm.")
}

test "hands that come within 11.96 cm brush, with the spark, and that wins" {
  tab = open_tab("/?routine=87-89-95-91")
  for _ in 1..6 { tab.click("Next") }
  expect tab.count(css("#border .tile")) == 38
  expect tab.texts(css("#outcome dd")) == ["brush", "catches", "catches"]
  expect tab.texts(css("#clock")) == ["2.12 s"] and tab.count(css(".spark")) == 2
  expect tab.is_visible("Thirty years. His hand is warm.")
}

test "Show me sets the sliders to an answer, and plays it from the top" {
  tab = open_at_caption(7)
  tab.click("Show me")
  expect tab.texts(css(".sliders .number")) == ["9.5 m", "2.06 s", "9.4 m", "2.12 s"]
  expect tab.count(css("#border .tile")) == 65 and tab.count(css("#border .lit")) == 0
  expect tab.is_visible("Pause")
}

test "where there's no challenge, Show me plays the routine as it's been set" {
  tab = open_at_caption(1)
  tab.type("Teo lets go at", "90")
  tab.click("Show me")
  expect tab.value("Teo lets go at") == "90" and tab.is_visible("Pause")
}

test "the third caption turns the ghosts on, and the fourth finds them off again" {
  tab = open_at_caption(2)
  expect not tab.is_checked("Ghosts")
  tab.click("Next")
  expect tab.is_visible("Switch it off") and tab.is_visible("3 of 7") and tab.is_checked("Ghosts")
  expect tab.texts(css("#placard p")) == [
    "Their ghosts feel no gravity, and fly straight. Both flyers fall exactly as far below them, "
      + "so each sees just what a ghost would.",
  ]
  tab.click("Next")
  expect tab.is_visible("Stay a little longer") and tab.is_visible("4 of 7")
  expect not tab.is_checked("Ghosts")

  tab.type("Teo lets go at", "80")
  tab.click("Ghosts")
  tab.back()
  expect tab.value("Teo lets go at") == "99" and tab.is_checked("Ghosts")
  tab.reload()
  expect tab.value("Teo lets go at") == "99" and tab.is_checked("Ghosts")
}

test "leaving the third caption either way puts the switch back, whatever was done there" {
  set_time_limit(120s)
  (from, there, back) = each((2, "Next", "Back"), (4, "Back", "Next"))
  was_on = each(false, true)
  tab = open_at_caption(from)
  if was_on { tab.click("Ghosts") }
  tab.click(there)
  tab.click("Ghosts")
  tab.click(back)
  expect tab.is_checked("Ghosts") == was_on

  tab.click(there)
  expect tab.is_checked("Ghosts")
  tab.click("Ghosts")
  tab.click("Show me")
  expect tab.is_checked("Ghosts") and tab.is_visible("Pause")
  tab.click(there)
  expect tab.is_checked("Ghosts") == was_on and tab.address().ends_with("&ghosts=on") == was_on
}

test "no other caption touches the switch" {
  tab = open_at_caption(4)
  tab.click("Ghosts")
  for step in ["Show me", "Next", "Back"] {
    tab.press_in(step, "enter")
    expect tab.is_checked("Ghosts")
  }
}

test "six taps on one spot reach the last caption, and six on another return to the first" {
  set_time_limit(120s)
  (width, height) = each((390, 844), (320, 640))
  tab = open_on_a_phone(each("/", "/?routine=95-103-94-106"), width: width, height: height)
  for (button, reached) in [("Next", "7 of 7"), ("Back", "1 of 7")] {
    spot = tab.bounding_box(button)
    for _ in 0..6 {
      tab.finger_down(css("html"), spot.x + spot.width / 2.0, spot.y + spot.height / 2.0)
      tab.finger_up()
      for mosaic in tab.bounding_boxes(css(".mosaic")) {
        if height == 844 { expect 0.0 <= mosaic.y and mosaic.y + mosaic.height <= 844.0 }
      }
    }

    expect tab.is_visible(reached)
  }
}

// The widths are those of phones, and both sides of each change of layout.
test "at any width, won or not, no caption moves a control or a mosaic, and each can be read whole" {
  set_time_limit(120s)
  width = each(320, 360, 390, 480, 639, 640, 895, 896, 1280)
  tab = open_tab("/")
  tab.resize(width, 800)
  fixed = css("button:not(#outcome *), input, .mosaic")
  places = tab.bounding_boxes(fixed)
  for (routine, is_won) in [("95-98-86-100", false), ("95-103-94-106", true)] {
    tab.visit("/?routine={routine}")
    for position in 1..=7 {
      if position > 1 { tab.click("Next") }
      expect tab.is_visible(css(".praise")) == (is_won and position >= 4)
      expect tab.bounding_boxes(fixed) == places and tab.texts(css("#placard h2")).size == 1
      expect not tab.overflows_horizontally(css("html, #placard, #placard :is(h2, p, ul)"))

      (page, buttons) = (tab.bounding_box(css("main")), tab.bounding_box(css("#placard nav")))
      for words in tab.bounding_boxes(css("#placard :is(h2, p, ul)")) {
        expect words.y + words.height <= buttons.y
      }

      if width == 1280 { expect page.y + page.height <= 800.0 }
    }
  }
}
