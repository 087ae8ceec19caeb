// Helpers for the page tests, which work the map and read back what it draws.
import test_tabs { BrowserTab, becomes_true, css, open_blank_tab, open_tab, wait }
import ./map/point { Point }

// The link of "Odd numbers", without its rounds.
pub const odd_link =
  "/?map=3vhedjga4n8sc9f7h96l8za08tedfjfbc3mj9khpch5k-b07ha7bah6fqg7jvhskjnbewi5cv"

// Four cats at y = -100 and four dogs at y = 100, each at x = -300, -100, 100 and 300.
pub const rows_link = "/?map=5kb4b4b4gob4m8b4-5kgob4gogogom8go"

pub fn map() -> Text { css("#map") }

// Opens the page, and lets the first search play out.
pub fn open_settled(address: Str = "/") -> BrowserTab {
  tab = open_tab(address)
  tab.set_frame_rate(10)
  finish_search(tab)
  tab
}

// The same, on a screen of a given size. A touch screen makes the buttons taller.
pub fn open_on_screen(address: Str, width: Int, height: Int, is_touch: Bool = false) -> BrowserTab {
  tab = open_blank_tab()
  if is_touch { tab.add_touch_screen() }
  tab.resize(width, height)
  tab.visit(address)
  tab.set_frame_rate(10)
  finish_search(tab)
  tab
}

pub fn finish_search(tab: BrowserTab) {
  expect becomes_true(6s, () => not summary(tab).starts_with("Turning"))
}

pub fn click_at(tab: BrowserTab, x: F64, y: F64) {
  tab.point_at(map(), x, y)
  tab.pointer_down()
  tab.pointer_up()
}

pub fn drag_through(tab: BrowserTab, path: [Point]) {
  for i, stop in path {
    tab.point_at(map(), stop.x, stop.y)
    if i == 0 { tab.pointer_down() }
  }
}

// The numbers in an attribute, whatever is between them.
pub fn numbers(tab: BrowserTab, selector: Str, attribute: Str) -> List<F64> {
  text = tab.attribute(css(selector), attribute) else panic("{selector} has no {attribute}")
  var spaced = ""
  for c in text.chars {
    spaced.push_char(if c is '0'..='9' | '.' | '-' { c } else { ' ' })
  }

  spaced.words().list().filter_map(word => word.to_float())
}

// Where the nth dot is drawn, counting from 1. The cats come first.
pub fn dot_position(tab: BrowserTab, n: Int) -> Point {
  found = numbers(tab, ".dots > :nth-child({n})", "style")
  Point { x: found[0], y: found[1] }
}

pub fn positions(tab: BrowserTab) -> List<Point> {
  List.filled_by(tab.count(css(".dot")), i => dot_position(tab, i + 1))
}

pub fn summary(tab: BrowserTab) -> Text { tab.texts(css(".summary")).join("") }

// How many cats and dogs are drawn.
pub fn census(tab: BrowserTab) -> (Int, Int) {
  (tab.count(css(".dot.cat")), tab.count(css(".dot.dog")))
}

// The grid is on every pane or on none, and comes just before that pane's lead.
pub fn has_grid(tab: BrowserTab) -> Bool {
  ruled = tab.count(css(".grid"))
  expect ruled == 0 or tab.count(css(".glass + .grid + .lead")) == tab.count(css(".pane"))
  ruled > 0
}

pub fn credit(tab: BrowserTab) -> Text { tab.texts(css(".credit")).join("") }

// The two ends of each stretch of gold lead. Each shard that lies along a kept cut has one.
pub fn gold(tab: BrowserTab) -> List<(Point, Point)> {
  var stretches = List<(Point, Point)>()
  for n in 1..=tab.count(css(".gilding.over > *")) {
    shard = ".gilding.over > :nth-child({n})"
    for m in 1..=tab.count(css("{shard} > *")) {
      [x1, y1, x2, y2] =
        numbers(tab, "{shard} > :nth-child({m})", "points") else panic("the gold has no ends")
      stretches.push((Point { x: x1, y: y1 }, Point { x: x2, y: y2 }))
    }
  }

  stretches
}

// Where the gold cuts are, from west to east, if they're all upright.
pub fn upright_gold(tab: BrowserTab) -> List<Int> {
  var places = List<Int>()
  for (from, to) in gold(tab) {
    expect from.x == to.x
    if not places.has(from.x.to_int_clamped()) { places.push(from.x.to_int_clamped()) }
  }

  places.sorted()
}

pub fn settled_address(tab: BrowserTab) -> Text {
  wait(400ms)
  tab.address()
}

// Drags from one spot to another, and lets go.
pub fn draw(tab: BrowserTab, x1: Int, y1: Int, x2: Int, y2: Int) {
  drag_through(tab, [Point { x: F64(x1), y: F64(y1) }, Point { x: F64(x2), y: F64(y2) }])
  tab.pointer_up()
}

// The two ends of the line that's being tried, or nothing if there's none.
pub fn tried(tab: BrowserTab) -> List<Int> {
  if tab.count(css(".tried")) == 0 { return [] }
  ["x1", "y1", "x2", "y2"].map(name => numbers(tab, ".tried line", name)[0].to_int_clamped())
}

pub fn verdict(tab: BrowserTab) -> Text { tab.texts(css(".verdict")).join("") }
