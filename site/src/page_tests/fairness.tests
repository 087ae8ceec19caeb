// That every scene, round and layout is drawn fairly, as the judge sees it.
import test_tabs { BrowserTab }
import ../map/point
import ../map/scenes { Scene }
import ../map/towns { full_town, long_street }
import ../rules/plane { Crowd, Dot }
import ./helpers/actions { click_at, drag_through, map, open_settled }
import ./helpers/addresses { address_of }
import ./helpers/fair_picture { expect_fair }
import ./helpers/readings { read_picture, read_scale }

with test_tabs

// A dot has to stay with the same shard in all three.
fn expect_fair_in_each_layout(tab: BrowserTab, crowd: Crowd) -> ignorable List<Int> {
  tab.click("Whole")
  owners = expect_fair(tab, crowd)
  for layout in ["Apart", "Lined up"] {
    tab.click(layout)
    expect expect_fair(tab, crowd) == owners
  }

  tab.click("Whole")
  owners
}

test "every round of every scene is drawn fairly, and divides the panes of the round before" {
  set_time_limit(2m)
  scene = each(Scene.all)
  crowd = scene.town().crowd
  tab = open_settled()
  tab.click(scene.title)
  var pieces = List.filled(crowd.size(), 0)
  loop {
    owners = expect_fair_in_each_layout(tab, crowd)
    expect owners.map(owner => owner / 2) == pieces
    pieces = owners
    if tab.is_disabled("Cut again") { break }
    tab.click("Cut again")
  }
}

test "in every round of every scene, Apart only slides the shards, at three quarters of their size or more" {
  set_time_limit(2m)
  tab = open_settled(address_of(each(Scene.all).town(), 5))
  loop {
    whole = read_picture(tab)
    tab.click("Apart")
    expect read_scale(tab) >= 0.75
    read_picture(tab).expect_slid_from(whole, read_scale(tab))
    if tab.is_disabled("Mend") { break }
    for control in ["Whole", "Mend"] { tab.click(control) }
  }
}

test "a full map and a long street are drawn fairly in 32 shards" {
  set_time_limit(2m)
  town = each(full_town(), long_street(3), long_street(0))
  expect_fair_in_each_layout(open_settled(address_of(town, 5)), town.crowd)
}

test "the picture keeps up with each edit, even in the middle of a drag" {
  set_time_limit(2m)
  (scene, rounds) = each((Scene.odd, 1), (Scene.odd, 4), (Scene.street, 3), (Scene.siege, 5))
  var crowd = scene.town().crowd
  tab = open_settled(address_of(scene.town(), rounds))

  // None of these scenes has a dot near the places that are used here.
  drag_through(tab, [point.of_dot(crowd.cats[0])])
  for (x, y) in [(0, -424), (-120, -400)] {
    tab.point_at(map(), F64(x), F64(y))
    crowd.cats[0] = Dot { id: 0, x, y }
    expect_fair(tab, crowd)
  }

  tab.pointer_up()
  tab.click("Dogs")
  click_at(tab, -60.0, -410.0)
  crowd.dogs.push(Dot { id: crowd.size(), x: -60, y: -410 })
  expect_fair(tab, crowd)

  before_erasing = crowd
  tab.click("Erase")
  drag_through(tab, [point.of_dot(crowd.cats.remove(2)), point.of_dot(crowd.dogs.remove(1))])
  tab.pointer_up()
  expect_fair_in_each_layout(tab, crowd)

  // Undo changes the map without gathering the shards.
  tab.click("Lined up")
  tab.click("Undo")
  expect_fair(tab, before_erasing)
}
