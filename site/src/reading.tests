// Helpers for the page tests, which work the map and read back what it draws.
import test_tabs { BrowserTab, becomes_true, css, open_tab }
import ./map/point { Point }

// The link of "Odd numbers", without its rounds.
pub const odd_link =
  "/?map=3vhedjga4n8sc9f7h96l8za08tedfjfbc3mj9khpch5k-b07ha7bah6fqg7jvhskjnbewi5cv"

pub fn map() -> Text { css("#map") }

// Opens the page, and lets the first search play out.
pub fn open_settled(address: Str = "/") -> BrowserTab {
  tab = open_tab(address)
  tab.set_frame_rate(10)
  finish_search(tab)
  tab
}

pub fn finish_search(tab: BrowserTab) {
  expect becomes_true(6s, () => not summary(tab).starts_with("Turning"))
}

pub fn click_at(tab: BrowserTab, x: F64, y: F64) {
  tab.point_at(map(), x, y)
  tab.pointer_down()
  tab.pointer_up()
}

pub fn drag_through(tab: BrowserTab, path: [Point]) {
  for i, stop in path {
    tab.point_at(map(), stop.x, stop.y)
    if i == 0 { tab.pointer_down() }
  }
}

// The numbers in an attribute, whatever is between them.
pub fn numbers(tab: BrowserTab, selector: Str, attribute: Str) -> List<F64> {
  text = tab.attribute(css(selector), attribute) else panic("{selector} has no {attribute}")
  var spaced = ""
  for c in text.chars {
    spaced.push_char(if c is '0'..='9' | '.' | '-' { c } else { ' ' })
  }

  spaced.words().list().filter_map(word => word.to_float())
}

// Where the nth dot is drawn, counting from 1. The cats come first.
pub fn dot_position(tab: BrowserTab, n: Int) -> Point {
  found = numbers(tab, ".dots > :nth-child({n})", "style")
  Point { x: found[0], y: found[1] }
}

pub fn summary(tab: BrowserTab) -> Text { tab.texts(css(".summary")).join("") }

// How many cats and dogs are drawn.
pub fn census(tab: BrowserTab) -> (Int, Int) {
  (tab.count(css(".dot.cat")), tab.count(css(".dot.dog")))
}
