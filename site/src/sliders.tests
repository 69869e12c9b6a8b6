// The places and gaps here were worked out apart from the page, from a pendulum and a parabola.
import test_tabs { css, open_tab }
import ./reading { is_near, shift }

with test_tabs

test "the page opens on the usual routine" {
  tab = open_tab("/")
  expect tab.texts(css(".sliders .number")) == ["9.3 m", "1.74 s", "9.1 m", "1.98 s"]
  expect tab.texts(css("#outcome dd")) == ["87 cm apart", "catches", "catches"]
}

test "a height slider moves its own flyer's start" {
  tab = open_tab("/")
  tab.type("Galla starts from", "75")
  tab.type("Teo starts from", "95")
  expect tab.texts(css(".sliders .number")) == ["7.5 m", "1.74 s", "9.5 m", "1.98 s"]

  tab.type("Time", "0")
  expect is_near(shift(tab, "#audience .flyer.galla"), -1202.6, -750.0)
  expect is_near(shift(tab, "#audience .flyer.teo"), 1332.6, -950.0)
}

test "a change sets the clock to the moment they pass" {
  tab = open_tab("/")
  tab.type("Galla lets go at", "99")
  tab.type("Teo lets go at", "103")
  expect tab.texts(css("#outcome dd")) == ["brush", "catches", "catches"]
  expect tab.value("Time") == "110"
}

test "if Teo lets go early, only he misses, and he comes to rest in the net" {
  tab = open_tab("/")
  tab.type("Teo lets go at", "88")
  expect tab.texts(css("#outcome dd")) == ["17 cm apart", "catches", "misses"]

  tab.type("Time", "203")
  expect -220.0 < shift(tab, "#audience .flyer.teo").y < -130.0
  expect shift(tab, "#audience .flyer.galla").y < -360.0
}

test "if one lands before the other lets go, their hands never pass" {
  tab = open_tab("/")
  tab.type("Galla lets go at", "75")
  tab.type("Teo lets go at", "125")
  expect tab.texts(css("#outcome dd")) == ["never pass", "misses", "misses"]
  expect tab.value("Time") == "125"
}
