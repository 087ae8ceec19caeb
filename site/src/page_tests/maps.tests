import test_tabs { css }
import ./helpers/actions { click_at, finish_search, open_settled }
import ./helpers/addresses { empty_map }
import ./helpers/readings { is_pressed, numbers, summary }

with test_tabs

test "a scene replaces the map, and Undo brings the old one back" {
  tab = open_settled()
  expect is_pressed(tab, "Lopsided town")
  tab.click("Odd numbers")
  expect tab.attribute("Lopsided town", "aria-pressed") == "false"
  finish_search(tab)
  expect summary(tab) == "2 shards, each with 5 or 6 cats and 3 or 4 dogs"
  expect tab.texts(css(".count")) == ["5 cats", "5 cats", "3 dogs", "3 dogs"]
  expect tab.texts(css(".verdict"))
    == ["Both are halved. On the line, 1 cat goes to ruby and 1 dog goes to sapphire."]
  tab.click("Undo")
  expect summary(tab) == "2 shards, each with 24 cats and 16 dogs"
}

test "dots on the line point into the glass of the color that the card names" {
  // A cat and a dog on a level line. The cat goes up to ruby, and the dog down to sapphire.
  tab = open_settled("/?map=99dw-hhdw&rounds=1")
  expect tab.has_text(css(".verdict"), "1 cat goes to ruby and 1 dog goes to sapphire")
  expect numbers(tab, ".for-cat .pointer", "transform") == [270.0]
  expect numbers(tab, ".for-dog .pointer", "transform") == [90.0]
  expect tab.attribute(css(".panes > :first-child .glass"), "fill") == "#b8214f"
  expect tab.attribute(css(".panes > :last-child .glass"), "fill") == "#1d55c4"
  ruby = numbers(tab, ".panes > :first-child .glass", "points")
  for corner in ruby.chunks(2) { expect corner[1] <= 0.0 }
}

test "a street of dots that are all on the line is still shared evenly" {
  tab = open_settled()
  tab.click("One street")
  finish_search(tab)
  expect tab.count(css("#map .pointer.exact")) == 14
  tab.click("Cut again")
  finish_search(tab)
  tab.click("Lined up")
  expect tab.texts(css(".holds.cat")) == ["2 cats", "2 cats", "2 cats", "2 cats"]
  expect tab.texts(css(".holds.dog")) == ["1 dog", "2 dogs", "1 dog", "2 dogs"]

  // The street passes 11 units from the middle, which moves 1.6% of the map to one side.
  expect tab.texts(css(".area")) == ["0.0% of map", "52% of map", "48% of map", "0.0% of map"]
}

test "a map with few dots has fewer cuts, and they come back with the dots" {
  tab = open_settled()
  for _ in 0..4 { tab.click("Cut again") }
  tab.click("One street")
  finish_search(tab)
  expect summary(tab) == "8 shards, each with 1 cat and 0 or 1 dog"
  expect tab.is_disabled("Cut again")
  expect tab.is_visible("It takes 16 dots to fill 16 shards. Add some to cut again.")
  tab.click("Undo")
  expect summary(tab).starts_with("32 shards")
}

test "a cleared map invites the first cat" {
  tab = open_settled()
  tab.click("Lined up")
  tab.click("Clear")
  expect tab.count(css(".dot")) == 0 and tab.is_visible(css(".invitation"))
  click_at(tab, 100.0, 0.0)
  expect summary(tab) == "2 shards, each with 0 or 1 cat and 0 dogs"
  expect not tab.is_visible(css(".invitation"))
}

test "the number of shards outlives Clear, though the address doesn't have it" {
  tab = open_settled()
  for _ in 0..4 { tab.click("Cut again") }
  tab.click("Clear")
  expect tab.address() == empty_map
  tab.click("Spiral")
  finish_search(tab)
  expect summary(tab) == "32 shards, each with 2 cats and 1 dog"
}
