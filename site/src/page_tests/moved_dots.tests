// The warning about a link whose dots can't be where it puts them.
import test_tabs { BrowserTab, css, open_tab, wait }
import ../map/point { Point }
import ./helpers/actions { open_settled }
import ./helpers/readings { dot_position, positions, settled_address }

with test_tabs

const one_moved = "1 dot in that link was too close or off the map, so it was moved."
const two_moved = "2 dots in that link were too close or off the map, so they were moved."

// The words of each toast, without its button to dismiss it.
fn warnings(tab: BrowserTab) -> List<Text> {
  tab.texts(css(".toast")).map(text => Text(text.replace("×", "").trim()))
}

test "a link with three dots on one spot says that two were moved, each time it's reached" {
  address = "/?map=dwdwdwdw-dwdw&rounds=1"
  tab = open_settled(address)
  expect positions(tab) == [Point {}, Point { x: 25.0 }, Point { x: 7.0, y: 24.0 }]
  expect warnings(tab) == [two_moved] and settled_address(tab) == address
  tab.click("Clear")
  for _ in 0..2 {
    tab.back()
    expect warnings(tab) == [two_moved] and settled_address(tab) == address
    tab.forward()
    expect warnings(tab).is_empty()
  }

  tab.back()
  wait(9s)
  expect warnings(tab) == [two_moved]
  wait(2s)
  expect warnings(tab).is_empty()
}

test "a dot that's off the map is brought to its rim, with a warning" {
  tab = open_tab("/?map=2s2sdwdw-gogo&rounds=1")
  expect positions(tab)[0] == Point { x: -300.0, y: -301.0 } and warnings(tab) == [one_moved]
}

test "dots exactly 25 apart or 425 from the center get no warning, but 24 apart do" {
  expect warnings(open_tab("/?map=dwdwkznc-eldw&rounds=1")).is_empty()
  expect warnings(open_tab("/?map=dwdwkznc-ekdw&rounds=1")) == [one_moved]
}

test "a damaged link gets only its own warning" {
  tab = open_tab(each("/?map=dwdwdwdw-dwdw", "/?map=dwdwdwdw-dwdw-1dw&rounds=1"))
  expect warnings(tab) == ["That link is damaged, so here's the usual town."]
}

// These are near enough to each other to crowd, and at the ends they're off the map.
type Block = Int where -3 <= it <= 3
type Nudge = Int where 0 <= it <= 26
type Houses = List<(Block, Nudge, Block)> where it.size <= 8

fn by_hand(houses: [(Block, Nudge, Block)]) -> List<Text> {
  houses.map(((x, nudge, y)) => base_36(140 * x + nudge + 500) + base_36(140 * y + 500))
}

fn base_36(number: Int) -> Text {
  digits = "0123456789abcdefghijklmnopqrstuvwxyz"
  "{Char(digits[number / 36])}{Char(digits[number % 36])}"
}

test "any link warns of just the dots that aren't where it puts them, and the page's own of none" (
  cats: Houses,
  dogs: Houses,
  has_kept_cut: Bool,
) {
  set_time_limit(2m)
  cuts = if has_kept_cut { "-1dw5kdwm8" } else { "" }
  address = "/?map={by_hand(cats).join("")}-{by_hand(dogs).join("")}{cuts}&rounds=1"
  tab = open_tab(address)
  tab.set_frame_rate(4)
  var moved = 0
  for i, (x, nudge, y) in cats + dogs {
    if dot_position(tab, i + 1) != Point { x: F64(140 * x + nudge), y: F64(140 * y) } { moved += 1 }
  }

  expected: List<Text> = match moved {
    0 => []
    1 => [one_moved]
    else => [two_moved.replace("2", "{moved}")]
  }

  expect warnings(tab) == expected and settled_address(tab) == address
  tab.click("Share")
  tab.reload()
  expect warnings(tab).is_empty()
}
