// The address and Share, and the warnings about a link that's damaged or whose dots were moved.
import sim
import test_tabs { BrowserTab, css, open_tab, wait }
import ../map/link
import ../map/point { Point }
import ../map/scenes { Scene }
import ../map/town { Town }
import ../rules/mosaic { Rounds }
import ../rules/plane { Coordinate, Kind }
import ./helpers/actions { click_at, drag_through, finish_search, map, open_settled }
import ./helpers/addresses { address_of, empty_map, odd_link, one_cat, rows_link }
import ./helpers/readings { census, dot_position, is_pressed, positions, settled_address, summary }

with test_tabs

const damaged = "That link is damaged, so here's the usual town."

test "the map and its cuts outlast a reload" {
  tab = open_settled()
  expect tab.address() == "/"
  tab.click("Odd numbers")
  tab.click("Cut again")
  wait(1s)
  tab.reload()
  finish_search(tab)
  expect summary(tab) == "4 shards, each with 2 or 3 cats and 1 or 2 dogs"
  expect is_pressed(tab, "Odd numbers") and tab.is_disabled("Undo")
}

test "Share copies a link to the map as it is at that moment" {
  tab = open_settled()
  tab.click("Clear")
  click_at(tab, 0.0, 0.0)
  tab.click("Share")
  link = tab.copied() else ""
  expect link.starts_with("http") and link.ends_with(one_cat)
  expect tab.is_visible("A link to this map is copied.")
}

test "a damaged link says so, and shows the usual town" {
  tab = open_settled("/?map=dwd&rounds=3")
  expect tab.is_visible(damaged)
  expect tab.count(css(".dot")) == 80
}

fn expect_damaged(address: Str) {
  tab = open_tab(address)
  tab.set_frame_rate(4)
  wait(400ms)
  expect census(tab) == (48, 32) and tab.count(css(".pane")) == 2
  expect tab.is_visible(damaged) and tab.address() == address
}

test "every shorter beginning of a scene's link is damaged" {
  set_time_limit(2m)
  whole = "{odd_link}&rounds=1"
  expect_damaged(whole.first_bytes(each("/?map=".size..whole.size)))
}

test "so is every shorter beginning of a link with kept cuts, and one whose cuts can't be read" {
  set_time_limit(2m)
  whole = "{rows_link}-1dw5kdwm82jg5kjgm8&rounds=2"
  beginnings = List.filled_by(whole.size - "/?map=".size, i => Text(whole.first_bytes(i + 6)))
  expect_damaged(each(beginnings + [whole.replace("jgm8", "jg5k"), whole.replace("jgm8", "jgm")]))
}

test "any link that the page writes opens with all its dots, and is damaged if it's cut short" (
  dots: List<(Kind, Coordinate, Coordinate)>,
  rounds: Rounds,
) {
  set_time_limit(2m)
  var town = Town()
  for (kind, x, y) in dots { town.add(kind, Point { x: F64(x), y: F64(y) }) }
  tab = open_tab(address_of(town, rounds))
  tab.click("Share")
  written = tab.address()
  tab.reload()
  expect census(tab) == (town.crowd.cats.size, town.crowd.dogs.size)
  expect written.contains("={link.write(town)}&") and not tab.is_visible(damaged)
  expect_damaged(written.first_bytes(written.size - 1 - Sim.below(written.size - "/?map=".size)))
}

test "a whole link has no warning, even if its map is empty" {
  (address, dots) = each(("{odd_link}&rounds=1", (11, 7)), (empty_map, (0, 0)))
  tab = open_tab(address)
  expect census(tab) == dots and not tab.is_visible(damaged)
}

test "a link can't ask for more cuts than its dots allow" {
  tab = open_settled("/?map=dwdw9999-hhhh9hh9&rounds={each("5", "2")}")
  expect summary(tab) == "4 shards, each with 0 or 1 cat and 0 or 1 dog"
}

test "a link with nonsense for its rounds gets one cut" {
  tab = open_settled("/?map=dwdw9999-hhhh9hh9&rounds={each("0", "99", "x")}")
  expect summary(tab) == "2 shards, each with 1 cat and 1 dog"
}

test "a damaged link stays in the address, where it can be repaired" {
  tab = open_settled("/?map=dwdwhhh-9999&rounds=3")
  wait(1s)
  expect tab.address() == "/?map=dwdwhhh-9999&rounds=3"
}

test "whatever the address is, only a change to the map or its cuts rewrites it" {
  set_time_limit(2m)
  whole = "/?map=dwdw9999-hhhh9hh9&rounds=5"
  address = whole.first_bytes(each(3..=whole.size))
  tab = open_settled(address)
  for control in ["Apart", "Replay", "Lined up", "Erase"] { tab.click(control) }
  wait(1s)
  expect tab.address() == address
  tab.click("Clear")
  wait(1s)
  expect tab.address() == empty_map
}

test "a stroke outlasts a reload that comes straight after it" {
  tab = open_settled(one_cat)
  tab.click("Dogs")
  drag_through(tab, [Point { x: 100.0 }, Point { x: 200.0 }, Point { x: 300.0 }])
  tab.pointer_up()
  tab.reload()
  expect tab.count(css(".dot.dog")) == 3
}

type Gap = Int where 30 <= it <= 800
type Gaps = List<Gap> where 3 <= it.size <= 12

fn cats_in_address(tab: BrowserTab) -> Int { (tab.address().cut('-').0.size - "/?map=".size) / 4 }

// The gaps are the milliseconds before each new cat.
test "an edit is in the address at once after a pause, and within 300 ms at any pace" (gaps: Gaps) {
  set_time_limit(2m)
  tab = open_settled(empty_map)
  var ages = List<Int>()
  for gap in gaps {
    wait(Duration.from_ms(gap))
    for edit age in ages { age += gap }
    expect cats_in_address(tab) >= ages.count(age => age > 300)
    tab.press_in(map(), "c")
    ages.push(0)
    if gap > 600 { expect cats_in_address(tab) == ages.size }
  }
}

test "a key that's held down doesn't change the address more often than browsers allow" {
  tab = open_settled(empty_map)
  tab.focus(map())
  tab.key_down("c")
  var addresses = Set<Text>()
  for _ in 0..50 {
    wait(30ms)
    tab.key_repeat("c")
    addresses.add(tab.address())
  }

  expect addresses.size <= 6
  wait(301ms)
  expect cats_in_address(tab) == 51
}

test "Cut again writes over a damaged link" {
  tab = open_settled("/?map=dwd&rounds=3")
  tab.click("Cut again")
  finish_search(tab)
  expect summary(tab) == "4 shards, each with 12 cats and 8 dogs"
  expect tab.address() == address_of(Scene.lopsided.town(), 2)
}

const one_moved = "1 dot in that link was too close or off the map, so it was moved."
const two_moved = "2 dots in that link were too close or off the map, so they were moved."

// The words of each toast, without its button to dismiss it.
fn warnings(tab: BrowserTab) -> List<Text> {
  tab.texts(css(".toast")).map(text => Text(text.replace("×", "").trim()))
}

test "a link with three dots on one spot says that two were moved, each time it's reached" {
  address = "/?map=dwdwdwdw-dwdw&rounds=1"
  tab = open_settled(address)
  expect positions(tab) == [Point {}, Point { x: 25.0 }, Point { x: 7.0, y: 24.0 }]
  expect warnings(tab) == [two_moved] and settled_address(tab) == address
  tab.click("Clear")
  for _ in 0..2 {
    tab.back()
    expect warnings(tab) == [two_moved] and settled_address(tab) == address
    tab.forward()
    expect warnings(tab).is_empty()
  }

  tab.back()
  wait(9s)
  expect warnings(tab) == [two_moved]
  wait(2s)
  expect warnings(tab).is_empty()
}

test "a dot that's off the map is brought to its rim, with a warning" {
  tab = open_tab("/?map=2s2sdwdw-gogo&rounds=1")
  expect positions(tab)[0] == Point { x: -300.0, y: -301.0 } and warnings(tab) == [one_moved]
}

test "dots exactly 25 apart or 425 from the center get no warning, but 24 apart do" {
  expect warnings(open_tab("/?map=dwdwkznc-eldw&rounds=1")).is_empty()
  expect warnings(open_tab("/?map=dwdwkznc-ekdw&rounds=1")) == [one_moved]
}

test "a damaged link gets only its own warning" {
  tab = open_tab(each("/?map=dwdwdwdw-dwdw", "/?map=dwdwdwdw-dwdw-1dw&rounds=1"))
  expect warnings(tab) == [damaged]
}

// These are near enough to each other to crowd, and at the ends they're off the map.
type Block = Int where -3 <= it <= 3
type Nudge = Int where 0 <= it <= 26
type Houses = List<(Block, Nudge, Block)> where it.size <= 8

fn by_hand(houses: [(Block, Nudge, Block)]) -> List<Text> {
  houses.map(((x, nudge, y)) => base_36(140 * x + nudge + 500) + base_36(140 * y + 500))
}

fn base_36(number: Int) -> Text {
  digits = "0123456789abcdefghijklmnopqrstuvwxyz"
  "{Char(digits[number / 36])}{Char(digits[number % 36])}"
}

test "any link warns of just the dots that aren't where it puts them, and the page's own of none" (
  cats: Houses,
  dogs: Houses,
  has_kept_cut: Bool,
) {
  set_time_limit(2m)
  cuts = if has_kept_cut { "-1dw5kdwm8" } else { "" }
  address = "/?map={by_hand(cats).join("")}-{by_hand(dogs).join("")}{cuts}&rounds=1"
  tab = open_tab(address)
  tab.set_frame_rate(4)
  var moved = 0
  for i, (x, nudge, y) in cats + dogs {
    if dot_position(tab, i + 1) != Point { x: F64(140 * x + nudge), y: F64(140 * y) } { moved += 1 }
  }

  expected: List<Text> = match moved {
    0 => []
    1 => [one_moved]
    else => [two_moved.replace("2", "{moved}")]
  }

  expect warnings(tab) == expected and settled_address(tab) == address
  tab.click("Share")
  tab.reload()
  expect warnings(tab).is_empty()
}
