import test_tabs { BrowserTab }
import ./map/link
import ./map/scenes { Scene }
import ./reading { finish_search, open_settled }
import ./rules/plane { Crowd }
import ./seeing { expect_fair, read_picture }

with test_tabs

// A dot has to stay with the same shard in all three.
fn expect_fair_in_each_layout(tab: BrowserTab, crowd: Crowd) -> ignorable List<Int> {
  tab.click("Whole")
  owners = expect_fair(tab, crowd)
  for layout in ["Apart", "Lined up"] {
    tab.click(layout)
    expect expect_fair(tab, crowd) == owners
  }

  tab.click("Whole")
  owners
}

test "every round of every scene is drawn fairly, and divides the panes of the round before" {
  set_time_limit(2m)
  scene = each(Scene.all)
  crowd = scene.town().crowd
  tab = open_settled()
  tab.click(scene.title)
  var pieces = List.filled(crowd.size(), 0)
  loop {
    owners = expect_fair_in_each_layout(tab, crowd)
    expect owners.map(owner => owner / 2) == pieces
    pieces = owners
    if tab.is_disabled("Cut again") { break }
    tab.click("Cut again")
  }
}
