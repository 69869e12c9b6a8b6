import test_tabs { BrowserTab, css, open_tab }
import ./driving { mosaic, open_worked_example, press }
import ./reading { is_at_cm_down, shift, tile_start }

with test_tabs

// A pointer is only good to a pixel, which is about 4 cm.
fn shows_the_middle_of_instant_110(tab: BrowserTab) -> Bool {
  teo_from_galla = shift(tab, "#traveler .world") + shift(tab, "#traveler .flyer.teo")
  tab.value("Time") == "110"
    and (shift(tab, "#audience .flyer.galla") - Point(22.6, -606.0)).length() < 5.0
    and (teo_from_galla - Point(36.4, -37.4)).length() < 8.0
    and is_at_cm_down(shift(tab, "#border .cursor"), 490.0, 0.0)
}

test "dragging Galla along her arc moves all three pictures" {
  tab = open_worked_example()
  press(tab, "audience", -1020.0, -545.0)
  tab.point_at(mosaic("audience"), 22.6, -606.0)
  expect shows_the_middle_of_instant_110(tab)
}

test "dragging Teo along the straight line moves all three pictures" {
  tab = open_worked_example()
  press(tab, "traveler", 744.0, 87.0)
  tab.point_at(mosaic("traveler"), 36.4, -37.4)
  expect shows_the_middle_of_instant_110(tab)
}

test "dragging along the border moves all three pictures, and stops at its ends" {
  tab = open_worked_example()
  press(tab, "border", 100.0, 0.0)
  tab.point_at(mosaic("border"), 490.0, 0.0)
  expect shows_the_middle_of_instant_110(tab)
  tab.point_at(mosaic("border"), -10.0, 0.0)
  expect tab.value("Time") == "0"
  tab.point_at(mosaic("border"), 965.0, 0.0)
  expect tab.value("Time") == "203"
}

test "close up, the flyers are twice the size and can still be dragged" {
  tab = open_worked_example()
  width = tab.bounding_box(css("#audience .flyer.galla")).width
  tab.click("Close up")
  expect tab.bounding_box(css("#audience .flyer.galla")).width.is_near(2.0 * width, 1.0)

  press(tab, "audience", -352.0, -512.0)
  tab.point_at(mosaic("audience"), 22.6, -606.0)
  expect shows_the_middle_of_instant_110(tab)
}

test "drawn back, a drag still goes to the tile under the pointer" {
  tab = open_tab("/?routine=95-98-86-80")
  if each(false, true) { tab.click("Travel with Teo") }
  first = tile_start(tab, "#traveler .trail", 98)
  last =
    tile_start(tab, "#traveler .trail", 121).toward(tile_start(tab, "#traveler .trail", 122), 0.5)
  press(tab, "traveler", first.x, first.y)
  tab.point_at(mosaic("traveler"), last.x, last.y)
  expect tab.texts(css("#clock")) == ["2.42 s"]
}

test "dragging Galla back along her arc, past her perch, reaches the start" {
  tab = open_tab("/")
  press(tab, "audience", -70.0, -740.0)
  for instant in [80, 40, 10] {
    on_the_way = tile_start(tab, "#audience [data-flyer=galla]", instant)
    tab.point_at(mosaic("audience"), on_the_way.x, on_the_way.y)
  }

  tab.point_at(mosaic("audience"), -1290.0, -1020.0)
  expect tab.texts(css("#clock")) == ["0.00 s"]
}
