// What a test does to the page: opening it, waiting for the blades, and working the map.
import test_tabs { BrowserTab, becomes_true, css, open_blank_tab, open_tab }
import ../../map/point { Point }
import ./readings { summary }

// The first scene has no dots near here.
pub const clearing = Point { x: 0.0, y: 410.0 }

pub fn map() -> Text { css("#map") }

// Opens the page, and lets the first search play out.
pub fn open_settled(address: Str = "/") -> BrowserTab {
  tab = open_tab(address)
  tab.set_frame_rate(10)
  finish_search(tab)
  tab
}

// The same, on a screen of a given size. A touch screen makes the buttons taller.
pub fn open_on_screen(address: Str, width: Int, height: Int, is_touch: Bool = false) -> BrowserTab {
  tab = open_blank_tab()
  if is_touch { tab.add_touch_screen() }
  tab.resize(width, height)
  tab.visit(address)
  tab.set_frame_rate(10)
  finish_search(tab)
  tab
}

pub fn finish_search(tab: BrowserTab) {
  expect becomes_true(6s, () => not summary(tab).starts_with("Turning"))
}

pub fn click_at(tab: BrowserTab, x: F64, y: F64) {
  tab.point_at(map(), x, y)
  tab.pointer_down()
  tab.pointer_up()
}

pub fn drag_through(tab: BrowserTab, path: [Point]) {
  for i, stop in path {
    tab.point_at(map(), stop.x, stop.y)
    if i == 0 { tab.pointer_down() }
  }
}

// Drags from one spot to another, and lets go.
pub fn draw(tab: BrowserTab, x1: Int, y1: Int, x2: Int, y2: Int) {
  drag_through(tab, [Point { x: F64(x1), y: F64(y1) }, Point { x: F64(x2), y: F64(y2) }])
  tab.pointer_up()
}
