import test_tabs { css, open_tab, wait }
import ./driving { open_worked_example }
import ./reading { is_at_cm_down, shift }
import ./rig { routine_of }

with test_tabs

test "the page opens on the usual routine" {
  tab = open_tab("/")
  expect tab.texts(css(".sliders .number")) == ["9.5 m", "1.96 s", "8.6 m", "2.00 s"]
  expect tab.texts(css("#outcome dd")) == ["26 cm apart", "catches", "catches"]
}

test "a height slider moves its own flyer's start" {
  tab = open_worked_example()
  tab.type("Galla starts from", "75")
  tab.type("Teo starts from", "95")
  expect tab.texts(css(".sliders .number")) == ["7.5 m", "1.74 s", "9.5 m", "1.98 s"]

  tab.type("Time", "0")
  expect is_at_cm_down(shift(tab, "#audience .flyer.galla"), -1202.6, -750.0)
  expect is_at_cm_down(shift(tab, "#audience .flyer.teo"), 1332.6, -950.0)
}

test "a change sets the clock to the moment they pass" {
  tab = open_worked_example()
  tab.type("Galla lets go at", "99")
  tab.type("Teo lets go at", "103")
  expect tab.texts(css("#outcome dd")) == ["brush", "catches", "catches"]
  expect tab.value("Time") == "110"
}

test "if Teo lets go early, only he misses, and he comes to rest in the net" {
  tab = open_worked_example()
  tab.type("Teo lets go at", "88")
  expect tab.texts(css("#outcome dd")) == ["17 cm apart", "catches", "misses by 90 cm"]

  tab.type("Time", "203")
  expect -220.0 < shift(tab, "#audience .flyer.teo").y < -130.0
  expect shift(tab, "#audience .flyer.galla").y < -360.0
}

// Carried back, the line would pass within 1 cm.
test "hands that are already parting as the second lets go are closest just then" {
  tab = open_tab("/?routine=95-101-89-114")
  expect tab.count(css("#border .tile")) == 14 and tab.count(css(".spark")) == 0
  expect tab.texts(css("#outcome dd"))[0] == "28 cm apart"
    and tab.texts(css("#clock")) == ["2.28 s"]
}

test "if one lands before the other lets go, their hands never pass" {
  tab = open_worked_example()
  tab.type("Galla lets go at", "75")
  tab.type("Teo lets go at", "125")
  expect tab.texts(css("#outcome dd")) == ["never pass", "misses", "misses by 4.42 m"]
  expect tab.value("Time") == "125"
}

test "the marks under a slider say who catches when it's moved there" {
  set_time_limit(120s)
  tab = open_worked_example()
  (id, label, lowest, settings) = each(
    ("teo-release", "Teo lets go at", 75, [90, 91, 92, 93, 101, 102, 103, 105, 106]),
    ("galla-height", "Galla starts from", 75, [75, 86, 87, 88, 89, 90, 91, 92, 95]),
  )
  for setting in settings {
    wait(100ms)
    mark = "#slider-{id} i:nth-child({setting - lowest + 1})"
    forecast = ["galla", "teo"].map(name => {
      if tab.count(css("{mark}.both, {mark}.{name}")) == 1 { "catches" } else { "misses" }
    })

    tab.type(label, "{setting}")
    verbs = tab.texts(css("#outcome :is(.galla, .teo) dd")).map(words => Text(words.cut(' ').0))
    expect verbs.join(" ") == forecast.join(" ")
  }
}

// The forecast is proved, so this follows it the rest of the way.
test "each slider draws its own forecast, for the routine as it now stands" {
  tab = open_worked_example()
  wait(100ms)
  tab.type("Teo starts from", "88")
  wait(100ms)
  for flyer in Flyer.all {
    for dial in Dial.all {
      slider = "#slider-{flyer.name}-{dial.name}"
      forecast = dial.forecast(routine_of((93, 87), (88, 99)), flyer)
      expect tab.attribute(css("{slider} input"), "min") == "{dial.low}"
      expect tab.attribute(css("{slider} input"), "max") == "{dial.high}"
      expect tab.count(css("{slider} i")) == forecast.size
      for notch, mark in forecast {
        expect tab.count(css("{slider} i:nth-child({notch + 1}).{mark.name}")) == 1
      }
    }
  }
}

test "moving one slider changes the marks under another" {
  tab = open_worked_example()
  wait(100ms)
  expect tab.count(css("#slider-teo-release i.both")) == 10
  tab.type("Galla lets go at", "125")
  wait(100ms)
  expect tab.count(css("#slider-teo-release i.both")) == 0
}

test "the middle mark is under the middle of its slider" {
  tab = open_worked_example()
  wait(100ms)
  slider = tab.bounding_box(css("#slider-teo-release input"))
  mark = tab.bounding_box(css("#slider-teo-release i:nth-child(26)"))
  expect (mark.x + mark.width / 2.0).is_near(slider.x + slider.width / 2.0, 1.0)
}
