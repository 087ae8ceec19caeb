// What the knife hides, and what puts it away.
import test_tabs { BrowserTab, css }
import ../map/scenes { Scene }
import ../picture/tints { Tint }
import ./helpers/actions { finish_search, open_settled }
import ./helpers/addresses { address_of, odd_link, rows_link }
import ./helpers/readings { gold, is_pressed, read_picture, summary, thin_note, upright_gold }

with test_tabs

fn expect_no_answer(tab: BrowserTab) {
  expect is_pressed(tab, "Knife") and tab.count(css("#map.layout-whole")) == 1
  expect tab.count(css(".blade, .chart, .count")) == 0 and not tab.is_visible("Replay")
  expect not summary(tab).starts_with("Turning")
}

test "the knife shows just the picture of the round before, drops and all" {
  set_time_limit(2m)
  (scene, rounds) = each((Scene.odd, 1), (Scene.odd, 3), (Scene.street, 2))
  tab = open_settled(address_of(scene.town(), rounds))
  (before, note) = (read_picture(tab), thin_note(tab))
  for control in ["Lined up", "Cut again", "Knife"] { tab.click(control) }
  expect_no_answer(tab)
  expect read_picture(tab) == before and thin_note(tab) == note
}

test "in the first round it shows one pane, and counts what there is to halve" {
  tab = open_settled("{odd_link}&rounds=1")
  tab.click("Knife")
  expect tab.count(css(".pane")) == 1 and tab.count(css("#map .pointer, .dim")) == 0
  expect tab.has_text(css(".verdict"), "This piece has 11 cats and 7 dogs.")
}

test "the pieces that the card doesn't follow are dim, and so are their dots" {
  tab = open_settled("{odd_link}&rounds=2")
  tab.click("Knife")
  for (tint, cats, dogs) in [(Tint.ruby, 6, 3), (Tint.sapphire, 5, 4)] {
    expect tab.attribute(css(".panes > :not(.dim) .glass"), "fill") == "{tint.color}"
    expect tab.count(css(".dot.cat:not(.dim)")) == cats
    expect tab.count(css(".dot.dog:not(.dim)")) == dogs
    tab.click("Next piece")
  }

  tab.click("Move")
  expect tab.count(css(".dim")) == 0
}

test "the knife stays out, and no search plays, as the map and its rounds change" {
  tab = open_settled()
  tab.click("Knife")
  for control in ["Cut again", "Odd numbers", "Surprise me", "Undo", "Redo", "Mend", "Whole"] {
    tab.click(control)
    expect_no_answer(tab)
  }

  for key in ["x", "r", "1", "escape"] {
    tab.press(key)
    expect_no_answer(tab)
  }
}

test "another tool or layout puts it away" {
  tab = open_settled()
  tab.click("Knife")
  way = each("Move", "Erase", "Apart", "Lined up", "Clear", "2")
  if way == "2" { tab.press(way) } else { tab.click(way) }
  expect not is_pressed(tab, "Knife")
    and tab.count(css(".pane")) == 2
    and tab.count(css(".chart")) == 1
}

test "kept cuts still show, and Show me searches only the other pieces" {
  tab = open_settled("{rows_link}-1dw5kdwm82jg5kjgm8&rounds=2")
  tab.click("Knife")
  expect tab.count(css(".pane")) == 3 and upright_gold(tab) == [0, 200]
  expect tab.texts(css(".count")) == ["1 cat", "1 cat", "1 dog", "1 dog"]
  before = gold(tab)
  tab.click("Show me")
  expect is_pressed(tab, "Move") and summary(tab) == "Turning the blade…"
  expect tab.count(css(".blade.turning:not(.watched)")) == 1 and gold(tab) == before
  finish_search(tab)
  expect tab.count(css(".pane")) == 4
}
