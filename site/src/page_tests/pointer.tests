// Moving, adding and erasing dots with a mouse or a finger.
import test_tabs { BrowserTab, css, open_blank_tab }
import ../map/point { Point }
import ./helpers/actions { clearing, click_at, drag_through, map, open_on_screen, open_settled }
import ./helpers/addresses { empty_map, one_cat, rows }
import ./helpers/readings { census, dot_position, positions, summary }

with test_tabs

test "a dragged dot follows the pointer, and one Undo puts it back" {
  tab = open_settled()
  home = dot_position(tab, 1)
  drag_through(tab, [home, Point {}, clearing])
  expect dot_position(tab, 1) == clearing and tab.count(css(".held")) == 1
  tab.pointer_up()
  tab.point_at(map(), 100.0, 100.0)
  expect dot_position(tab, 1) == clearing and tab.count(css(".held")) == 0
  tab.click("Undo")
  expect dot_position(tab, 1) == home and tab.is_disabled("Undo")
  tab.click("Redo")
  expect dot_position(tab, 1) == clearing and tab.is_disabled("Redo")
}

test "a click that moves nothing leaves nothing to undo" {
  tab = open_settled()
  home = dot_position(tab, 1)
  click_at(tab, home.x + 4.0, home.y)
  click_at(tab, clearing.x, clearing.y)
  expect dot_position(tab, 1) == home and tab.is_disabled("Undo")
}

test "Escape drops a drag, and the dot stays put while the button is still down" {
  tab = open_settled()
  home = dot_position(tab, 1)
  drag_through(tab, [home, clearing])
  tab.press("escape")
  tab.point_at(map(), 50.0, 50.0)
  tab.pointer_up()
  expect dot_position(tab, 1) == home and tab.is_disabled("Undo")
}

test "a second finger is ignored, and an interrupted touch is taken back" {
  tab = open_settled()
  (first, second) = (dot_position(tab, 1), dot_position(tab, 2))
  tab.finger_down(map(), first.x, first.y)
  tab.finger_down(map(), second.x, second.y, finger: 2)
  tab.finger_move(map(), 300.0, -200.0, finger: 2)
  tab.finger_up(finger: 2)
  tab.finger_move(map(), clearing.x, clearing.y)
  expect dot_position(tab, 1) == clearing and dot_position(tab, 2) == second
  tab.cancel_touch()
  expect dot_position(tab, 1) == first and tab.is_disabled("Undo")
}

test "dots are added by a click or a stroke, and erased" {
  tab = open_settled()
  tab.click("Dogs")
  click_at(tab, clearing.x, clearing.y)
  expect summary(tab) == "2 shards, each with 24 cats and 16 or 17 dogs"
  tab.click("Erase")
  click_at(tab, clearing.x, clearing.y)
  expect summary(tab) == "2 shards, each with 24 cats and 16 dogs"

  // The middle stop is too near the first to leave a dot.
  tab.click("Cats")
  drag_through(tab, [clearing, clearing + Point { x: 10.0 }, clearing + Point { x: 50.0 }])
  tab.pointer_up()
  expect summary(tab) == "2 shards, each with 25 cats and 16 dogs"
  tab.click("Undo")
  expect tab.count(css(".dot.cat")) == 48
}

test "a click outside the window adds nothing" {
  tab = open_settled()
  tab.click("Cats")
  click_at(tab, 480.0, 480.0)
  expect tab.count(css(".dot")) == 80
}

test "a full map says that it has no room for another cat, and still takes a dog" {
  tab = open_settled("/?map={"dwdw".repeat(128)}-&rounds=1")
  tab.click("Cats")
  click_at(tab, clearing.x, clearing.y)
  expect tab.is_visible("There's no room for more than 128 cats.") and tab.is_disabled("Undo")
  tab.click("Dogs")
  click_at(tab, clearing.x, clearing.y)
  expect summary(tab) == "2 shards, each with 64 cats and 0 or 1 dog"
}

test "a click just past the rim adds a cat on it, but a stroke paints none past it" {
  tab = open_on_screen(empty_map, 1280, 900)
  tab.click("Cats")
  click_at(tab, 0.0, 455.0)
  expect positions(tab).is_empty()
  click_at(tab, 0.0, 445.0)
  expect positions(tab) == [Point { y: 425.0 }]
  drag_through(tab, List.filled_by(20, i => Point { x: F64(300 + 10 * i) }))
  tab.pointer_up()
  expect positions(tab)[1..] == [300.0, 340.0, 380.0, 420.0].map(x => Point { x })
  expect census(tab) == (5, 0)
}

// How many of the map's units one pixel of the screen is.
fn pixel(tab: BrowserTab) -> F64 { 1000.0 / tab.bounding_box(map()).width }

test "a finger that slips or trembles as it taps erases just the one cat" {
  tab = open_on_screen("/", 390, 844, is_touch: true)
  tab.click("Erase")
  cat = Point { x: -118.0, y: -52.0 }
  others = positions(tab).filter(at => at != cat)
  expect others.size == 79
  slips: List<List<Int>> = [[1, 2, 3], [1, 0].repeat(5)]
  for slip in slips {
    tab.finger_down(map(), cat.x, cat.y)
    for pixels in slip {
      tab.finger_move(map(), cat.x + F64(pixels) * pixel(tab), cat.y)
    }

    tab.finger_up()
    expect positions(tab) == others
    tab.click("Undo")
    expect census(tab) == (48, 32) and tab.is_disabled("Undo")
  }
}

test "a click that slips 9 pixels erases one cat, and a drag erases a row of them in one step" {
  tab = open_on_screen("/?map=dwdweqdw8cdwjgdw-dwjgdw8c&rounds=1", 1280, 900)
  tab.click("Erase")
  homes = positions(tab)
  drag_through(tab, List.filled_by(10, i => Point { x: 8.0 + F64(i) * pixel(tab) }))
  tab.pointer_up()
  expect homes[0] == Point {} and positions(tab) == homes[1..]
  tab.click("Undo")

  stride = 3.0 * pixel(tab)
  steps = (400.0 / stride).ceil().to_int_clamped()
  drag_through(tab, List.filled_by(steps + 1, i => Point { x: F64(i) * stride - 200.0 }))
  tab.pointer_up()
  expect census(tab) == (0, 2)
  tab.click("Undo")
  expect positions(tab) == homes and tab.is_disabled("Undo")
}

// A place on the screen, in pixels from where the pointer was pressed.
type Stray = Int where -12 <= it <= 12
type Path = List<(Stray, Stray)> where 1 <= it.size <= 6
type Pick = Int where 0 <= it < 12

table Screen | width: Int | height: Int {
  phone      | 320        | 640
  laptop     | 1280       | 900
}

// The dots are packed as tightly as they can be, so there's always another in reach.
fn expect_tap_then_drag(screen: Screen, is_finger: Bool, pick: Pick, path: [(Stray, Stray)]) {
  tab = open_blank_tab()
  tab.resize(screen.width, screen.height)
  tab.visit("/?map={"dwdw".repeat(6)}-{"dwdw".repeat(6)}&rounds=1")
  tab.press("escape")
  tab.click("Erase")
  homes = positions(tab)

  // The press is on a whole pixel, so that a slip of exactly 10 is measured as that.
  (box, unit) = (tab.bounding_box(map()), pixel(tab))
  middle = Point { x: box.x + box.width / 2.0, y: box.y + box.height / 2.0 }
  aim = middle + homes[pick] / unit
  start = (Point { x: aim.x.round(), y: aim.y.round() } - middle) * unit
  if is_finger { tab.finger_down(map(), start.x, start.y) } else { drag_through(tab, [start]) }
  var left = positions(tab)
  expect left == homes.filter(at => at != homes[pick])

  var is_drag = false, last = copy start
  for (x, y) in path {
    to = start + Point { x: F64(x), y: F64(y) } * unit
    if replace(edit last, to) == to { continue }
    if is_finger { tab.finger_move(map(), to.x, to.y) } else { tab.point_at(map(), to.x, to.y) }
    is_drag = is_drag or x * x + y * y > 100
    has_erased = tab.count(css(".dot")) != left.size
    if not is_drag { expect not has_erased }
    if is_drag and left.any(at => (at - to).length() < 21.9) { expect has_erased }
    if has_erased { left = positions(tab) }
  }

  if is_finger { tab.finger_up() } else { tab.pointer_up() }
  expect tab.count(css(".dot")) == left.size
  tab.click("Undo")
  expect census(tab) == (6, 6) and tab.is_disabled("Undo")
}

test "any press erases just its own dot until it has strayed over 10 pixels, and then is a drag" (
  screen: Screen,
  is_finger: Bool,
  pick: Pick,
  path: Path,
) {
  set_time_limit(2m)
  expect_tap_then_drag(screen, is_finger, pick, path)
}

test "exactly 10 pixels is still a tap, and a drag that comes back is still a drag" {
  set_time_limit(2m)
  path: List<(Stray, Stray)> = [(10, 0), (-6, 8), (0, -10), (10, 1), (-9, 0), (0, 9)]
  expect_tap_then_drag(each(Screen.all), each(true, false), 0, path)
}

test "a tap that begins out of reach erases nothing, even if it slips into reach" {
  tab = open_on_screen(one_cat, 1280, 900)
  tab.click("Erase")
  drag_through(tab, [Point { x: 25.0 }, Point { x: 25.0 - 9.0 * pixel(tab) }])
  tab.pointer_up()
  expect census(tab) == (1, 0) and tab.is_disabled("Undo")
}

test "Escape takes back a drag with Erase, which erases no more while the button is still down" {
  tab = open_on_screen(rows, 1280, 900)
  tab.click("Erase")
  homes = positions(tab)
  drag_through(tab, [Point { x: -300.0, y: -100.0 }, Point { x: -100.0, y: -100.0 }])
  expect positions(tab) == homes[2..]
  tab.press("escape")
  tab.point_at(map(), 100.0, -100.0)
  tab.pointer_up()
  expect homes.size == 8 and positions(tab) == homes and tab.is_disabled("Undo")
}

test "on a phone, a finger reaches a dot from further away than a mouse does" {
  tab = open_on_screen(one_cat, 390, 844, is_touch: true)
  tab.click("Erase")
  tab.finger_down(map(), 70.0, 0.0)
  tab.finger_up()
  click_at(tab, 50.0, 0.0)
  expect census(tab) == (1, 0)
  tab.finger_down(map(), 50.0, 0.0)
  tab.finger_up()
  expect census(tab) == (0, 0)
}
