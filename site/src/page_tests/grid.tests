// The grid, and the button that snaps the dots to it.
import test_tabs { BrowserTab, css }
import ../map/point { Point }
import ../map/towns { full_town }
import ../picture/tints { Tint }
import ./helpers/actions { click_at, drag_through, draw, finish_search, map, open_settled }
import ./helpers/addresses { address_of, empty_map, rows }
import ./helpers/fair_picture { expect_fair }
import ./helpers/readings {
  census, credit, gold, has_grid, is_pressed, positions, read_picture, settled_address, summary,
  tried, upright_gold,
}

with test_tabs

const snapped_rows = "/?map=64bobobog4bolobo-64g4bog4g4g4log4&rounds=1"

fn at(x: Int, y: Int) -> Point { Point { x: F64(x), y: F64(y) } }

fn two_rows(near: Int, far: Int) -> List<Point> {
  [-near, near].flat_map(y => [-far, -near, near, far].map(x => at(x, y)))
}

fn expect_rows(tab: BrowserTab) {
  expect positions(tab) == two_rows(100, 300) and settled_address(tab) == rows
  expect not tab.is_disabled("Snap to grid") and not has_grid(tab)
}

fn expect_snapped_rows(tab: BrowserTab) {
  expect positions(tab) == two_rows(80, 280) and settled_address(tab) == snapped_rows
  expect tab.is_disabled("Snap to grid") and has_grid(tab)
}

test "a snap is one step for Undo, and none in the browser's history" {
  set_time_limit(2m)
  tab = open_settled("/?before")
  tab.visit(rows)
  finish_search(tab)
  expect_rows(tab)
  tab.click("Snap to grid")
  expect summary(tab) == "2 shards, each with 2 cats and 2 dogs"
  expect_snapped_rows(tab)
  tab.click("Undo")
  expect_rows(tab)
  expect tab.is_disabled("Undo")
  tab.click("Redo")
  expect_snapped_rows(tab)
  tab.reload()
  expect_snapped_rows(tab)
  tab.back()
  expect tab.address() == "/?before"
}

test "each dot goes to its nearest crossing, and keeps its place in the link" {
  tab = open_settled("/?map=efdba0fl-jgakc7l4&rounds=2")
  expect positions(tab) == [at(19, -21), at(-140, 61), at(200, -120), at(-61, 260)]
  tab.click("Snap to grid")
  expect positions(tab) == [at(0, -40), at(-120, 80), at(200, -120), at(-80, 240)]
  expect settled_address(tab) == "/?map=dwcsakg4-jgakbokk&rounds=2"
}

test "shards that are apart stay apart" {
  set_time_limit(2m)
  tab = open_settled()
  for control in ["Odd numbers", "Cut again"] { tab.click(control) }
  finish_search(tab)
  cat = positions(tab).find(at(-59, 47)) else panic("the scene has that cat")
  dog = positions(tab).find(at(140, 239)) else panic("the scene has that dog")
  for control in ["Apart", "Snap to grid"] { tab.click(control) }
  expect tab.count(css("#map.layout-apart")) == 1 and not has_grid(tab)
  expect summary(tab) == "4 shards, each with 2 or 3 cats and 1 or 2 dogs"
  tab.click("Whole")
  expect positions(tab)[cat] == at(-40, 40)
    and positions(tab)[dog] == at(120, 240)
    and has_grid(tab)
}

test "the tool and the layout stay, and a turning blade comes to rest" {
  tab = open_settled(rows)
  (tool, layout) = each(("Erase", "Whole"), ("Dogs", "Lined up"))
  for control in [tool, layout] { tab.click(control) }
  if each(true, false) { tab.click("Replay") } else { tab.type("Turn the blade", "50") }
  expect tab.count(css(".blade.turning")) == 1
  tab.click("Snap to grid")
  expect summary(tab) == "2 shards, each with 2 cats and 2 dogs"
  for control in [tool, layout] { expect is_pressed(tab, control) }
}

fn keep_upright_and_snap(x: Int) -> BrowserTab {
  tab = open_settled(rows)
  tab.click("Knife")
  draw(tab, x, -300, x, 300)
  tab.click("Keep this cut")
  expect upright_gold(tab) == [x]
  tab.click("Snap to grid")
  expect is_pressed(tab, "Knife")
  tab
}

test "a kept cut that's still fair stands, and deals out the dots that land on it" {
  tab = keep_upright_and_snap(80)
  expect upright_gold(tab) == [80]
  marked = read_picture(tab).dots.filter(dot => not dot.drops.is_empty())
  expect marked.map(dot => dot.at) == [Point { x: 80.0, y: -80.0 }, Point { x: 80.0, y: 80.0 }]
  for dot in marked {
    expect dot.drops.map(drop => (drop.is_exact, drop.color)) == [(true, "{Tint.ruby.color}")]
  }
}

test "one that isn't is set aside, and one Undo brings back the dots and the gold" {
  tab = keep_upright_and_snap(90)
  expect gold(tab).is_empty()
  expect credit(tab) == "0 of 1 cuts are yours. 1 is set aside until it's fair again."
  tab.click("Undo")
  expect positions(tab) == two_rows(100, 300) and upright_gold(tab) == [90]
}

test "a drag doesn't snap, and the next snap moves only that dot" {
  tab = open_settled(rows)
  tab.click("Snap to grid")
  draw(tab, 80, -80, 95, -130)
  var wanted = two_rows(80, 280)
  wanted[2] = at(95, -130)
  expect positions(tab) == wanted and not has_grid(tab)
  tab.click("Snap to grid")
  wanted[2] = at(80, -120)
  expect positions(tab) == wanted and has_grid(tab)
  tab.click("Clear")
  expect tab.is_disabled("Snap to grid") and not has_grid(tab)
}

test "nor do the knife's ends or new dots" {
  tab = open_settled(snapped_rows)
  tab.click("Knife")
  draw(tab, 3, -203, -2, 198)
  expect tried(tab) == [3, -203, -2, 198]
  tab.click("Dogs")
  click_at(tab, 3.0, 203.0)
  expect positions(tab).last() == at(3, 203)
}

test "a snap in mid-drag ends the drag, and is a step of its own" {
  tab = open_settled(rows)
  drag_through(tab, [Point { x: -300.0, y: -100.0 }, Point { x: -205.0, y: -205.0 }])
  dragged = positions(tab)
  tab.press_in("Snap to grid", "enter")
  tab.point_at(map(), -50.0, -250.0)
  tab.pointer_up()
  expect positions(tab)[0] == at(-200, -200)
  tab.click("Undo")
  expect positions(tab) == dragged
}

test "the grid follows the dots, however they come to be on crossings" {
  tab = open_settled(empty_map)
  tab.click("Cats")
  for (x, is_ruled) in [(-40.0, true), (100.0, false)] {
    click_at(tab, x, 80.0)
    expect has_grid(tab) == is_ruled
  }

  tab.click("Move")
  drag_through(tab, [Point { x: 100.0, y: 80.0 }])
  for (x, y, is_ruled) in [(120.0, 81.0, false), (120.0, 80.0, true), (121.0, 80.0, false)] {
    tab.point_at(map(), x, y)
    expect has_grid(tab) == is_ruled
  }

  tab.pointer_up()
  for is_ruled in [true, false] {
    tab.press_in(map(), "delete")
    expect has_grid(tab) == is_ruled
  }
}

test "the grid stays under a search and the knife, but only in Whole" {
  tab = open_settled(snapped_rows)
  for control in ["Cut again", "Knife", "Show me"] {
    tab.click(control)
    expect has_grid(tab)
  }

  for control in ["Apart", "Replay", "Lined up", "Replay"] {
    tab.click(control)
    expect not has_grid(tab)
  }
}

test "a full map snaps, is still cut fairly, and comes back with one Undo" {
  set_time_limit(2m)
  var town = full_town()
  address = address_of(town, 5)
  tab = open_settled(address)
  tab.click("Snap to grid")
  town.snap()
  expect census(tab) == (128, 128) and Set.of(positions(tab).map(dot => "{dot}")).size == 256
  expect positions(tab).all(dot => dot.x.floor_mod(40.0) == 0.0 and dot.y.floor_mod(40.0) == 0.0)
  expect_fair(tab, town.crowd)
  tab.click("Undo")
  expect settled_address(tab) == address
}
