import test_tabs { css, open_blank_tab, open_tab, wait }
import ../map/point { Point }
import ./helpers/actions { drag_through, finish_search }
import ./helpers/readings { dot_position, numbers, summary }

with test_tabs

test "the page opens on a blade that starts upright, turns, and comes to rest" {
  tab = open_tab("/")
  expect summary(tab) == "Turning the blade…"
  expect numbers(tab, ".blade.turning", "transform")[2] == 90.0
  wait(1s)
  expect 110.0 < numbers(tab, ".blade.turning", "transform")[2] < 120.0
  finish_search(tab)
  expect tab.count(css(".blade.turning")) == 0 and tab.count(css(".pane.unlit")) == 0
}

test "each piece gets a blade of its own, even if the last search hadn't finished" {
  tab = open_tab("/")
  tab.click("Cut again")
  tab.click("Cut again")
  expect summary(tab) == "Turning a blade in each of 4 pieces…"
  expect tab.count(css(".blade.turning")) == 4
  tab.click("Mend")
  expect summary(tab) == "4 shards, each with 12 cats and 8 dogs"
  expect tab.count(css(".blade.turning")) == 0
}

test "picking up a dot ends the search, and the cut follows the dot" {
  tab = open_tab("/")
  home = dot_position(tab, 1)
  drag_through(tab, [home])
  expect tab.count(css(".blade.turning")) == 0
  var cuts = Set<List<Int>>()
  for spot in [Point { y: 410.0 }, Point { y: -410.0 }] {
    tab.point_at(css("#map"), spot.x, spot.y)
    cuts.add(numbers(tab, ".blade", "transform").map(number => number.to_int_clamped()))
    expect summary(tab) == "2 shards, each with 24 cats and 16 dogs"
  }

  expect cuts.size == 2
}

test "someone who wants less motion gets the cut at once" {
  tab = open_blank_tab()
  tab.set_reduced_motion(true)
  tab.visit("/")
  tab.click("Cut again")
  expect summary(tab) == "4 shards, each with 12 cats and 8 dogs"
}
