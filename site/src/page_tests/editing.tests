import test_tabs { css }
import ../map/point { Point }
import ./helpers/actions { click_at, drag_through, map, open_on_screen, open_settled }
import ./helpers/addresses { empty_map }
import ./helpers/readings { census, dot_position, positions, summary }

with test_tabs

// The first scene has no dots near here.
const clearing = Point { x: 0.0, y: 410.0 }

test "a dragged dot follows the pointer, and one Undo puts it back" {
  tab = open_settled()
  home = dot_position(tab, 1)
  drag_through(tab, [home, Point {}, clearing])
  expect dot_position(tab, 1) == clearing and tab.count(css(".held")) == 1
  tab.pointer_up()
  tab.point_at(map(), 100.0, 100.0)
  expect dot_position(tab, 1) == clearing and tab.count(css(".held")) == 0
  tab.click("Undo")
  expect dot_position(tab, 1) == home and tab.is_disabled("Undo")
  tab.click("Redo")
  expect dot_position(tab, 1) == clearing and tab.is_disabled("Redo")
}

test "a click that moves nothing leaves nothing to undo" {
  tab = open_settled()
  home = dot_position(tab, 1)
  click_at(tab, home.x + 4.0, home.y)
  click_at(tab, clearing.x, clearing.y)
  expect dot_position(tab, 1) == home and tab.is_disabled("Undo")
}

test "Escape drops a drag, and the dot stays put while the button is still down" {
  tab = open_settled()
  home = dot_position(tab, 1)
  drag_through(tab, [home, clearing])
  tab.press("escape")
  tab.point_at(map(), 50.0, 50.0)
  tab.pointer_up()
  expect dot_position(tab, 1) == home and tab.is_disabled("Undo")
}

test "a second finger is ignored, and an interrupted touch is taken back" {
  tab = open_settled()
  (first, second) = (dot_position(tab, 1), dot_position(tab, 2))
  tab.finger_down(map(), first.x, first.y)
  tab.finger_down(map(), second.x, second.y, finger: 2)
  tab.finger_move(map(), 300.0, -200.0, finger: 2)
  tab.finger_up(finger: 2)
  tab.finger_move(map(), clearing.x, clearing.y)
  expect dot_position(tab, 1) == clearing and dot_position(tab, 2) == second
  tab.cancel_touch()
  expect dot_position(tab, 1) == first and tab.is_disabled("Undo")
}

test "dots are added by a click or a stroke, and erased" {
  tab = open_settled()
  tab.click("Dogs")
  click_at(tab, clearing.x, clearing.y)
  expect summary(tab) == "2 shards, each with 24 cats and 16 or 17 dogs"
  tab.click("Erase")
  click_at(tab, clearing.x, clearing.y)
  expect summary(tab) == "2 shards, each with 24 cats and 16 dogs"

  // The middle stop is too near the first to leave a dot.
  tab.click("Cats")
  drag_through(tab, [clearing, clearing + Point { x: 10.0 }, clearing + Point { x: 50.0 }])
  tab.pointer_up()
  expect summary(tab) == "2 shards, each with 25 cats and 16 dogs"
  tab.click("Undo")
  expect tab.count(css(".dot.cat")) == 48
}

test "a click outside the window adds nothing" {
  tab = open_settled()
  tab.click("Cats")
  click_at(tab, 480.0, 480.0)
  expect tab.count(css(".dot")) == 80
}

test "an odd dog out sits on the line, and is marked with the side that gets it" {
  tab = open_settled()
  expect tab.count(css("#map .pointer.exact")) == 0
  tab.click("Dogs")
  click_at(tab, clearing.x, clearing.y)
  expect tab.count(css("#map .pointer.exact")) == 1
  expect tab.attribute(css(".for-dog .pointer.exact"), "fill") == "#1d55c4"
}

test "a full map says that it has no room for another cat, and still takes a dog" {
  tab = open_settled("/?map={"dwdw".repeat(128)}-&rounds=1")
  tab.click("Cats")
  click_at(tab, clearing.x, clearing.y)
  expect tab.is_visible("There's no room for more than 128 cats.") and tab.is_disabled("Undo")
  tab.click("Dogs")
  click_at(tab, clearing.x, clearing.y)
  expect summary(tab) == "2 shards, each with 64 cats and 0 or 1 dog"
}

test "a click just past the rim adds a cat on it, but a stroke paints none past it" {
  tab = open_on_screen(empty_map, 1280, 900)
  tab.click("Cats")
  click_at(tab, 0.0, 455.0)
  expect positions(tab).is_empty()
  click_at(tab, 0.0, 445.0)
  expect positions(tab) == [Point { y: 425.0 }]
  drag_through(tab, List.filled_by(20, i => Point { x: F64(300 + 10 * i) }))
  tab.pointer_up()
  expect positions(tab)[1..] == [300.0, 340.0, 380.0, 420.0].map(x => Point { x })
  expect census(tab) == (5, 0)
}
