// What a test reads back from the page: its words, its address and what the map draws.
import test_tabs { BrowserTab, css, wait }
import ../../map/point { Point }
import ../../picture/judge { Picture, SeenDot, SeenDrop, SeenPane }

// The numbers in an attribute, whatever is between them.
pub fn numbers(tab: BrowserTab, selector: Str, attribute: Str) -> List<F64> {
  text = tab.attribute(css(selector), attribute) else panic("{selector} has no {attribute}")
  var spaced = ""
  for c in text.chars {
    spaced.push_char(if c is '0'..='9' | '.' | '-' { c } else { ' ' })
  }

  spaced.words().list().filter_map(word => word.to_float())
}

// Where the nth dot is drawn, counting from 1. The cats come first.
pub fn dot_position(tab: BrowserTab, n: Int) -> Point {
  found = numbers(tab, ".dots > :nth-child({n})", "style")
  Point { x: found[0], y: found[1] }
}

pub fn positions(tab: BrowserTab) -> List<Point> {
  List.filled_by(tab.count(css(".dot")), i => dot_position(tab, i + 1))
}

pub fn summary(tab: BrowserTab) -> Text { tab.texts(css(".summary")).join("") }

pub fn thin_note(tab: BrowserTab) -> Text { tab.texts(css(".too-thin")).join("") }

// What a screen reader is told about the chosen dot, or the knife's end.
pub fn announcement(tab: BrowserTab) -> Text { tab.texts(css("#chosen-dot")).join("") }

pub fn is_pressed(tab: BrowserTab, button: Str) -> Bool {
  tab.attribute(button, "aria-pressed") == "true"
}

// Where the chart's slider is, in degrees.
pub fn slider(tab: BrowserTab) -> Int {
  tab.value("Turn the blade").to_int() else panic("the slider has no value")
}

// How many cats and dogs are drawn.
pub fn census(tab: BrowserTab) -> (Int, Int) {
  (tab.count(css(".dot.cat")), tab.count(css(".dot.dog")))
}

// The grid is on every pane or on none, and comes just before that pane's lead.
pub fn has_grid(tab: BrowserTab) -> Bool {
  ruled = tab.count(css(".grid"))
  expect ruled == 0 or tab.count(css(".glass + .grid + .lead")) == tab.count(css(".pane"))
  ruled > 0
}

pub fn credit(tab: BrowserTab) -> Text { tab.texts(css(".credit")).join("") }

// The two ends of each stretch of gold lead. Each shard that lies along a kept cut has one.
pub fn gold(tab: BrowserTab) -> List<(Point, Point)> {
  var stretches = List<(Point, Point)>()
  for n in 1..=tab.count(css(".gilding.over > *")) {
    shard = ".gilding.over > :nth-child({n})"
    for m in 1..=tab.count(css("{shard} > *")) {
      [x1, y1, x2, y2] =
        numbers(tab, "{shard} > :nth-child({m})", "points") else panic("the gold has no ends")
      stretches.push((Point { x: x1, y: y1 }, Point { x: x2, y: y2 }))
    }
  }

  stretches
}

// Where the gold cuts are, from west to east, if they're all upright.
pub fn upright_gold(tab: BrowserTab) -> List<Int> {
  var places = List<Int>()
  for (from, to) in gold(tab) {
    expect from.x == to.x
    if not places.has(from.x.to_int_clamped()) { places.push(from.x.to_int_clamped()) }
  }

  places.sorted()
}

pub fn settled_address(tab: BrowserTab) -> Text {
  wait(400ms)
  tab.address()
}

// The two ends of the line that's being tried, or nothing if there's none.
pub fn tried(tab: BrowserTab) -> List<Int> {
  if tab.count(css(".tried")) == 0 { return [] }
  ["x1", "y1", "x2", "y2"].map(name => numbers(tab, ".tried line", name)[0].to_int_clamped())
}

pub fn verdict(tab: BrowserTab) -> Text { tab.texts(css(".verdict")).join("") }

pub fn read_picture(tab: BrowserTab) -> Picture {
  var dots = List.filled_by(tab.count(css(".dots > *")), i => SeenDot {
    at: dot_position(tab, i + 1),
    is_cat: tab.count(css(".dots > .cat:nth-child({i + 1})")) == 1,
    drops: [],
  })

  for n in 1..=tab.count(css(".pointers > *")) {
    group = ".pointers > :nth-child({n})"
    [x, y, ..] = numbers(tab, group, "style") else panic("the drops have no place")
    under = dots.find_where(dot => dot.at == Point { x, y }) else panic("the drops have no dot")
    for m in 1..=tab.count(css("{group} > .pointer")) {
      dots[under].drops.push(read_drop(tab, "{group} > .pointer:nth-child({m})"))
    }
  }

  Picture { dots, panes: List.filled_by(tab.count(css(".pane")), i => read_pane(tab, i + 1)) }
}

fn read_drop(tab: BrowserTab, drop: Str) -> SeenDrop {
  SeenDrop {
    degrees: numbers(tab, drop, "transform")[0],
    color: fill(tab, drop),
    is_exact: tab.count(css("{drop}.exact")) == 1,
  }
}

pub fn read_pane(tab: BrowserTab, n: Int) -> SeenPane {
  pane = ".panes > :nth-child({n})"
  [x, y, degrees, scale] = numbers(tab, pane, "style") else panic("the pane has no place")
  corners =
    numbers(tab, "{pane} .glass", "points").chunks(2).map(at => Point { x: at[0], y: at[1] })
  SeenPane {
    corners: corners.map(corner => corner.turned(degrees) * scale + Point { x, y }),
    color: fill(tab, "{pane} .glass"),
  }
}

fn fill(tab: BrowserTab, selector: Str) -> Text {
  tab.attribute(css(selector), "fill") else panic("{selector} has no fill")
}

// How large the dots are drawn, which has to be the same for all of them and for the panes.
pub fn read_scale(tab: BrowserTab) -> F64 {
  scale = numbers(tab, ".panes > :first-child", "style")[3]
  expect tab.count(css(".placed:not([style*='scale({scale})'])")) == 0
  scale
}
