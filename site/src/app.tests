import test_tabs { css }
import ./reading { finish_search, open_settled }

with test_tabs

test "each cut doubles the shards, and mending takes the last one back" {
  tab = open_settled()
  expect tab.texts(css(".summary")) == ["2 shards, each with 24 cats and 16 dogs"]
  expect tab.is_disabled("Mend")
  for _ in 0..4 { tab.click("Cut again") }
  finish_search(tab)
  expect tab.texts(css(".summary")) == ["32 shards, each with 1 or 2 cats and 1 dog"]
  expect tab.count(css(".pane")) == 32 and tab.is_disabled("Cut again")
  tab.click("Mend")
  expect tab.texts(css(".summary")) == ["16 shards, each with 3 cats and 2 dogs"]
  expect tab.count(css(".dot.cat")) == 48 and tab.count(css(".dot.dog")) == 32
}
