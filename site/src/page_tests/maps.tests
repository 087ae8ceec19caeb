// The scenes and Clear.
import test_tabs { css }
import ./helpers/actions { click_at, finish_search, open_settled }
import ./helpers/addresses { empty_map }
import ./helpers/readings { is_pressed, summary }

with test_tabs

test "a scene replaces the map, and Undo brings the old one back" {
  tab = open_settled()
  expect is_pressed(tab, "Lopsided town")
  tab.click("Odd numbers")
  expect tab.attribute("Lopsided town", "aria-pressed") == "false"
  finish_search(tab)
  expect summary(tab) == "2 shards, each with 5 or 6 cats and 3 or 4 dogs"
  expect tab.texts(css(".count")) == ["5 cats", "5 cats", "3 dogs", "3 dogs"]
  expect tab.texts(css(".verdict"))
    == ["Both are halved. On the line, 1 cat goes to ruby and 1 dog goes to sapphire."]
  tab.click("Undo")
  expect summary(tab) == "2 shards, each with 24 cats and 16 dogs"
}

test "a cleared map invites the first cat" {
  tab = open_settled()
  tab.click("Lined up")
  tab.click("Clear")
  expect tab.count(css(".dot")) == 0 and tab.is_visible(css(".invitation"))
  click_at(tab, 100.0, 0.0)
  expect summary(tab) == "2 shards, each with 0 or 1 cat and 0 dogs"
  expect not tab.is_visible(css(".invitation"))
}

test "the number of shards outlives Clear, though the address doesn't have it" {
  tab = open_settled()
  for _ in 0..4 { tab.click("Cut again") }
  tab.click("Clear")
  expect tab.address() == empty_map
  tab.click("Spiral")
  finish_search(tab)
  expect summary(tab) == "32 shards, each with 2 cats and 1 dog"
}
