// Which flyer or ghost a press takes on the page. handles.tests tries the same rules on any
// routine.
import test_tabs { BrowserTab, css, open_tab }
import ./driving { mosaic, open_with_ghosts, open_worked_example, press }
import ./figure { figure }
import ./motion { flyer_at }
import ./performance { Performance }
import ./point { Point }
import ./pose { mirrored, pose_at }
import ./reading { clock, instant_shown, shift, tile_start }
import ./rig { Flyer, routine_of, usual_routine }

with test_tabs

test "a drag stays with the flyer that it began on, even over the other's arc" {
  tab = open_worked_example()
  press(tab, "audience", 1084.0, -518.0)

  // Galla is here at instant 100. Teo doesn't come by until after 125.
  tab.point_at(mosaic("audience"), -145.0, -591.0)
  expect instant_shown(tab) > 120
}

// As the page opens, her legs are nearer to Teo's arc than to her own.
test "Galla can be taken by the legs and pulled forward" {
  tab = open_tab("/")
  press(tab, "audience", -200.0, -740.0)
  to = tile_start(tab, "#audience [data-flyer=galla]", 130)
  tab.point_at(mosaic("audience"), to.x, to.y)
  expect (shift(tab, "#audience .flyer.galla") - to).length() < 5.0
}

test "where the arcs cross, a flyer follows a drag on any part of them" {
  set_time_limit(120s)
  tab = open_tab("/")
  performance = Performance(usual_routine)
  (flyer, instant) = (each(Flyer.all), each(104, 110, 130))
  time = F64(instant)
  to = flyer_at(performance, flyer, time + 10.5)

  // The layers end at a foot, the other foot, the belt, a hand and an eye.
  for layer in figure(flyer, pose_at(performance, flyer, time)) {
    from = flyer_at(performance, flyer, time) + mirrored(flyer, layer[layer.size - 1].from)
    tab.type("Time", "0")
    tab.type("Time", "{instant}")
    press(tab, "audience", from.x, from.y)
    tab.point_at(mosaic("audience"), to.x, to.y)
    tab.pointer_up()
    expect tab.value("Time") == "{instant + 10}"
  }
}

test "a ghost is dragged along its track, back to the second release, and its flyer to the start" {
  set_time_limit(120s)
  tab = open_with_ghosts("95-98-86-100")
  tab.type("Time", "125")
  press(tab, "audience", 93.0, -917.0)
  tab.point_at(mosaic("audience"), 198.0, -1018.0)
  expect tab.texts(css("#clock")) == ["2.68 s"] and tab.count(css("#border .lit")) == 35
  expect tab.count(css("#traveler .gold.lit")) == 35
  expect tab.texts(css("#fall")) == ["Both have fallen 2.27 m below their ghosts."]

  tab.point_at(mosaic("audience"), -500.0, -345.0)
  tab.pointer_up()
  expect tab.texts(css("#clock")) == ["2.00 s"]

  // She and her ghost are now in the very same place.
  galla = shift(tab, "#audience .flyer.galla")
  press(tab, "audience", galla.x, galla.y)
  tab.point_at(mosaic("audience"), -1290.0, -1020.0)
  expect tab.texts(css("#clock")) == ["0.00 s"]
}

test "drawn back, a drag on a track goes to the tile under the pointer, and outlasts the switch" {
  set_time_limit(120s)
  tab = open_with_ghosts("95-103-94-106")
  tab.type("Time", "165")
  from = shift(tab, "#audience .apparition.teo")
  tab.type("Time", "166")
  between = from.toward(shift(tab, "#audience .apparition.teo"), 0.5)
  tab.type("Time", "0")
  press(tab, "audience", between.x, between.y)
  expect tab.value("Time") == "165"

  tab.press_in("Ghosts", "space")
  tab.point_at(mosaic("audience"), 1340.0, -1020.0)
  expect tab.value("Time") == "0"
}

// These take pixels of a window that's 1280 by 800.
fn drag_from(tab: BrowserTab, instant: Int, from: (F64, F64), to: (F64, F64)) {
  tab.type("Time", "{instant}")
  tab.point_at(css("html"), from.0, from.1)
  tab.pointer_down()
  tab.point_at(css("html"), to.0, to.1)
  tab.pointer_up()
}

fn is_under_the_pointer(tab: BrowserTab, flyer: Flyer, instant: Int) -> Bool {
  (instant_shown(tab) - instant).abs() <= 1
    and tab.count(css("#audience .flyer.{flyer.name}:hover")) == 1
}

test "a click on Teo's arc takes Teo, unless Galla herself hangs over it" {
  tab = open_tab("/?routine=93-110-91-99")
  for (now, flyer, instant) in [(0, Flyer.teo, 166), (150, :teo, 166), (70, :galla, 70)] {
    drag_from(tab, now, (594.0, 252.0), (594.0, 252.0))
    expect is_under_the_pointer(tab, flyer, instant)
  }
}

test "a press on Galla's trail takes her, though Teo passes near it sooner" {
  tab = open_tab("/")
  for (to, instant) in [((1027.0, 242.0), 179), ((880.0, 138.0), 140)] {
    drag_from(tab, 0, (1027.0, 242.0), to)
    expect is_under_the_pointer(tab, :galla, instant)
  }
}

test "where two trails run together, a click takes whoever is nearer in time" {
  tab = open_tab("/")
  for (now, flyer, instant) in [(0, Flyer.teo, 56), (160, :galla, 200)] {
    drag_from(tab, now, (1098.0, 237.0), (1098.0, 237.0))
    expect is_under_the_pointer(tab, flyer, instant)
  }
}

test "where Teo's hand is in front of Galla, a press takes him, and one on her head takes her" {
  tab = open_tab("/?routine=93-98-91-104")
  drag_from(tab, 118, (804.0, 135.0), (735.0, 137.0))
  expect is_under_the_pointer(tab, :teo, 138)
  drag_from(tab, 118, (818.0, 128.0), (870.0, 140.0))
  expect is_under_the_pointer(tab, :galla, 138)
}

// The browser says who is under the pointer. That flyer then has to follow it along their arc.
test "a press takes whoever the browser has painted there, close up or with ghosts too" {
  set_time_limit(120s)
  tab = open_tab("/?routine=93-98-91-104")
  if each<Str?>(none, "Close up", "Ghosts") is some(switch) { tab.click(switch) }
  tab.type("Time", "118")
  his_hand = shift(tab, "#audience .flyer.teo") + Point(20.0, -55.0)
  performance = Performance(routine_of((93, 98), (91, 104)))
  var taken = Set<Flyer>()
  for i in 0..12 {
    at = his_hand + Point(6.0 * F64(i - 6), 0.0)
    tab.type("Time", "118")
    tab.point_at(mosaic("audience"), at.x, at.y)
    seen =
      Flyer.all.first_where(flyer => tab.count(css(".flyer.{flyer.name}:hover")) == 1) else continue
    tab.pointer_down()
    to = flyer_at(performance, seen, 138.5)
    tab.point_at(mosaic("audience"), to.x, to.y)
    tab.pointer_up()
    expect tab.value("Time") == "138"
    taken.add(seen)
  }

  expect taken.size == 2
}

test "a press on Galla's ghost takes her just outside her outline, and the ghost a little farther out" {
  tab = open_with_ghosts("95-98-86-100")
  for (y, time) in [(115.0, "0.00 s"), (111.0, "2.00 s")] {
    drag_from(tab, 120, (829.0, y), (405.0, 60.0))
    expect clock(tab) == time
  }
}
