// Helpers that open the page and work its controls.
import test_tabs { BrowserTab, css, open_blank_tab, open_tab }

// The tests' places, gaps and speeds were worked out for this routine apart from the page, from a
// pendulum and then a parabola. Galla lets go at instant 87, and Teo at 99.
pub fn open_worked_example() -> BrowserTab { open_tab("/?routine=93-87-91-99") }

pub fn open_with_ghosts(routine: Str) -> BrowserTab { open_tab("/?routine={routine}&ghosts=on") }

pub fn open_on_a_phone(address: Str, width: Int = 390, height: Int = 800) -> BrowserTab {
  tab = open_blank_tab()
  tab.add_touch_screen()
  tab.resize(width, height)
  tab.visit(address)
  tab
}

// The drawing that can be dragged, in "audience", "border" or "traveler".
pub fn mosaic(name: Str) -> Text { css("#{name} .scrubber") }

// The place is in that drawing's own units.
pub fn press(tab: BrowserTab, name: Str, x: F64, y: F64) {
  tab.point_at(mosaic(name), x, y)
  tab.pointer_down()
}
