// Cut again and Mend, and the search that plays for each new cut.
import test_tabs { css, open_blank_tab, open_tab, wait }
import ../map/point { Point }
import ./helpers/actions { drag_through, finish_search, open_settled }
import ./helpers/readings { dot_position, numbers, summary }

with test_tabs

test "each cut doubles the shards, and mending takes the last one back" {
  tab = open_settled()
  expect tab.texts(css(".summary")) == ["2 shards, each with 24 cats and 16 dogs"]
  expect tab.is_disabled("Mend")
  for _ in 0..4 { tab.click("Cut again") }
  finish_search(tab)
  expect tab.texts(css(".summary")) == ["32 shards, each with 1 or 2 cats and 1 dog"]
  expect tab.count(css(".pane")) == 32 and tab.is_disabled("Cut again")
  tab.click("Mend")
  expect tab.texts(css(".summary")) == ["16 shards, each with 3 cats and 2 dogs"]
  expect tab.count(css(".dot.cat")) == 48 and tab.count(css(".dot.dog")) == 32
}

test "a map with few dots has fewer cuts, and they come back with the dots" {
  tab = open_settled()
  for _ in 0..4 { tab.click("Cut again") }
  tab.click("One street")
  finish_search(tab)
  expect summary(tab) == "8 shards, each with 1 cat and 0 or 1 dog"
  expect tab.is_disabled("Cut again")
  expect tab.is_visible("It takes 16 dots to fill 16 shards. Add some to cut again.")
  tab.click("Undo")
  expect summary(tab).starts_with("32 shards")
}

test "the page opens on a blade that starts upright, turns, and comes to rest" {
  tab = open_tab("/")
  expect summary(tab) == "Turning the blade…"
  expect numbers(tab, ".blade.turning", "transform")[2] == 90.0
  wait(1s)
  expect 110.0 < numbers(tab, ".blade.turning", "transform")[2] < 120.0
  finish_search(tab)
  expect tab.count(css(".blade.turning")) == 0 and tab.count(css(".pane.unlit")) == 0
}

test "each piece gets a blade of its own, even if the last search hadn't finished" {
  tab = open_tab("/")
  tab.click("Cut again")
  tab.click("Cut again")
  expect summary(tab) == "Turning a blade in each of 4 pieces…"
  expect tab.count(css(".blade.turning")) == 4
  tab.click("Mend")
  expect summary(tab) == "4 shards, each with 12 cats and 8 dogs"
  expect tab.count(css(".blade.turning")) == 0
}

test "picking up a dot ends the search, and the cut follows the dot" {
  tab = open_tab("/")
  home = dot_position(tab, 1)
  drag_through(tab, [home])
  expect tab.count(css(".blade.turning")) == 0
  var cuts = Set<List<Int>>()
  for spot in [Point { y: 410.0 }, Point { y: -410.0 }] {
    tab.point_at(css("#map"), spot.x, spot.y)
    cuts.add(numbers(tab, ".blade", "transform").map(number => number.to_int_clamped()))
    expect summary(tab) == "2 shards, each with 24 cats and 16 dogs"
  }

  expect cuts.size == 2
}

test "someone who wants less motion gets the cut at once" {
  tab = open_blank_tab()
  tab.set_reduced_motion(true)
  tab.visit("/")
  tab.click("Cut again")
  expect summary(tab) == "4 shards, each with 12 cats and 8 dogs"
}
