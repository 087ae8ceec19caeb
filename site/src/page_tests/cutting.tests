import test_tabs { css }
import ./helpers/actions { finish_search, open_settled }

with test_tabs

test "each cut doubles the shards, and mending takes the last one back" {
  tab = open_settled()
  expect tab.texts(css(".summary")) == ["2 shards, each with 24 cats and 16 dogs"]
  expect tab.is_disabled("Mend")
  for _ in 0..4 { tab.click("Cut again") }
  finish_search(tab)
  expect tab.texts(css(".summary")) == ["32 shards, each with 1 or 2 cats and 1 dog"]
  expect tab.count(css(".pane")) == 32 and tab.is_disabled("Cut again")
  tab.click("Mend")
  expect tab.texts(css(".summary")) == ["16 shards, each with 3 cats and 2 dogs"]
  expect tab.count(css(".dot.cat")) == 48 and tab.count(css(".dot.dog")) == 32
}

test "the page fits a phone, a tablet and a small laptop" {
  tab = open_settled()
  tab.click("Cut again")
  (width, height) = each((340, 640), (768, 1024), (1000, 640))
  tab.resize(width, height)
  expect not tab.overflows_horizontally(css("html"))

  // The pointer's place on the map is worked out from the width alone.
  box = tab.bounding_box(css("#map"))
  expect box.width.is_near(box.height, 0.5) and box.width > 300.0
}

test "nothing that someone does at random breaks the page" {
  set_time_limit(2m)
  tab = open_settled()
  tab.run_random_steps(120)
}
