// Helpers that read the pictures back.
import test_tabs { BrowserTab, css, open_blank_tab, open_tab }
import ./point { Frame, Point }

// The tests' places, gaps and speeds were worked out for this routine apart from the page, from a
// pendulum and then a parabola. Galla lets go at instant 87, and Teo at 99.
pub fn open_worked_example() -> BrowserTab { open_tab("/?routine=93-87-91-99") }

pub fn number(tab: BrowserTab, selector: Str, name: Str) -> F64 {
  tab.attribute(css(selector), name)?.to_float() else panic("{selector} has no {name}")
}

// How far an element's transform moves it.
pub fn shift(tab: BrowserTab, selector: Str) -> Point {
  transform = tab.attribute(css(selector), "transform") else panic("{selector} isn't moved")
  numbers = transform.replace("translate(", "").replace(")", "")
  [x, y] = numbers.words().list().filter_map(word => word.to_float()) else panic("{transform}")
  Point(x, y)
}

// The part of the world that a drawing shows.
pub fn view_box(tab: BrowserTab, selector: Str) -> Frame {
  text = tab.attribute(css(selector), "viewBox") else panic("{selector} has no viewBox")
  [left, top, width, height] =
    text.words().list().filter_map(word => word.to_float()) else panic("{text}")
  Frame { left, top, width, height }
}

// Where a trail's tile for an instant begins.
pub fn tile_start(tab: BrowserTab, trail: Str, instant: Int) -> Point {
  tile = "{trail} line:nth-of-type({instant + 1})"
  Point(number(tab, tile, "x1"), number(tab, tile, "y1"))
}

pub fn is_near(point: Point, x: F64, y: F64) -> Bool { (point - Point(x, y)).length() < 1.5 }

// To within 2 cm of a place that's given in meters.
pub fn is_at(point: Point, right: F64, up: F64) -> Bool {
  (point - Point(100.0 * right, -100.0 * up)).length() <= 2.0
}

pub fn line_ends(tab: BrowserTab, selector: Str) -> (Point, Point) {
  (
    Point(number(tab, selector, "x1"), number(tab, selector, "y1")),
    Point(number(tab, selector, "x2"), number(tab, selector, "y2")),
  )
}

pub fn open_with_ghosts(routine: Str) -> BrowserTab { open_tab("/?routine={routine}&ghosts=on") }

// The routine that the sliders show, as the address writes it.
pub fn settings(tab: BrowserTab) -> Text {
  sliders = ["Galla starts from", "Galla lets go at", "Teo starts from", "Teo lets go at"]
  sliders.map(slider => tab.value(slider)).join("-")
}

pub fn open_on_a_phone(address: Str, width: Int = 390, height: Int = 800) -> BrowserTab {
  tab = open_blank_tab()
  tab.add_touch_screen()
  tab.resize(width, height)
  tab.visit(address)
  tab
}
