// Helpers that read the page back.
import test_tabs { BrowserTab, css }
import ./point { Frame, Point }

pub fn number(tab: BrowserTab, selector: Str, name: Str) -> F64 {
  tab.attribute(css(selector), name)?.to_float() else panic("{selector} has no {name}")
}

// How far an element's transform moves it.
pub fn shift(tab: BrowserTab, selector: Str) -> Point {
  transform = tab.attribute(css(selector), "transform") else panic("{selector} isn't moved")
  numbers = transform.replace("translate(", "").replace(")", "")
  [x, y] = numbers.words().list().filter_map(word => word.to_float()) else panic("{transform}")
  Point(x, y)
}

// The part of the world that a drawing shows.
pub fn view_box(tab: BrowserTab, selector: Str) -> Frame {
  text = tab.attribute(css(selector), "viewBox") else panic("{selector} has no viewBox")
  [left, top, width, height] =
    text.words().list().filter_map(word => word.to_float()) else panic("{text}")
  Frame { left, top, width, height }
}

// Where a trail's tile for an instant begins.
pub fn tile_start(tab: BrowserTab, trail: Str, instant: Int) -> Point {
  tile = "{trail} line:nth-of-type({instant + 1})"
  Point(number(tab, tile, "x1"), number(tab, tile, "y1"))
}

pub fn line_ends(tab: BrowserTab, selector: Str) -> (Point, Point) {
  (
    Point(number(tab, selector, "x1"), number(tab, selector, "y1")),
    Point(number(tab, selector, "x2"), number(tab, selector, "y2")),
  )
}

// The routine that the sliders show, as the address writes it.
pub fn settings(tab: BrowserTab) -> Text {
  sliders = ["Galla starts from", "Galla lets go at", "Teo starts from", "Teo lets go at"]
  sliders.map(slider => tab.value(slider)).join("-")
}

// To within 1.5 cm of a place that's given as the pictures have it.
pub fn is_at_cm_down(point: Point, right: F64, down: F64) -> Bool {
  (point - Point(right, down)).length() < 1.5
}

// To within 2 cm of a place that's given as the audience would measure it.
pub fn is_at_meters_up(point: Point, right: F64, up: F64) -> Bool {
  (point - Point(100.0 * right, -100.0 * up)).length() <= 2.0
}

// Where the time slider is.
pub fn instant_shown(tab: BrowserTab) -> Int {
  tab.value("Time").to_int() else panic("there's no time")
}

// Where the time slider ends.
pub fn last_instant(tab: BrowserTab) -> Int {
  tab.attribute("Time", "max")?.to_int() else panic("time has no end")
}

pub fn clock(tab: BrowserTab) -> Text { tab.texts(css("#clock")).join("") }

pub fn expect_no_overlaps(tab: BrowserTab, selector: Str) {
  boxes = tab.bounding_boxes(css(selector))
  for i, box in boxes { expect not boxes[..i].any(other => other.overlaps(box)) }
}
