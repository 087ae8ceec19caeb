// What the page does with cuts that are already kept. knife.tests has the making of them.
import test_tabs { BrowserTab, css }
import ../map/point { Point }
import ../map/scenes { Scene }
import ../picture/tints { Tint }
import ./helpers/actions { drag_through, finish_search, map, open_settled }
import ./helpers/addresses { address_of, empty_map, rows, rows_link, town_at }
import ./helpers/fair_picture { expect_fair }
import ./helpers/readings { census, credit, gold, settled_address, summary, upright_gold }

with test_tabs

// The first cut runs down x = 0, so ruby is the east. The second runs down x = 200, in ruby.
const one_kept = "{rows_link}-1dw5kdwm8"
const two_kept = "{one_kept}2jg5kjgm8"

test "a kept cut stays put while it's fair, is set aside in mid-drag, and returns" {
  tab = open_settled("{one_kept}&rounds=1")
  drag_through(tab, [Point { x: 100.0, y: -100.0 }, Point { x: 200.0, y: -200.0 }])
  expect upright_gold(tab) == [0] and credit(tab) == "1 of 1 cuts is yours."
  tab.point_at(map(), 0.0, -200.0)
  expect upright_gold(tab) == [0]
  expect tab.attribute(css(".for-cat .pointer.exact"), "fill") == "{Tint.ruby.color}"

  tab.point_at(map(), -200.0, -200.0)
  expect_set_aside(tab)
  tab.pointer_up()
  tab.reload()
  finish_search(tab)
  expect_set_aside(tab)

  drag_through(tab, [Point { x: -200.0, y: -200.0 }, Point { x: 200.0, y: -200.0 }])
  expect upright_gold(tab) == [0] and credit(tab) == "1 of 1 cuts is yours."
}

fn expect_set_aside(tab: BrowserTab) {
  expect gold(tab).is_empty() and tab.is_visible("Turn the blade")
  expect credit(tab) == "0 of 1 cuts are yours. 1 is set aside until it's fair again."
  expect summary(tab) == "2 shards, each with 2 cats and 2 dogs"
}

test "a round that's mended, or no longer allowed, remembers its kept cuts" {
  tab = open_settled("{two_kept}&rounds=2")
  tab.click("Mend")
  expect credit(tab) == "1 of 1 cuts is yours." and settled_address(tab) == "{two_kept}&rounds=1"
  tab.reload()
  tab.click("Cut again")
  expect upright_gold(tab) == [0, 200] and credit(tab) == "2 of 3 cuts are yours."

  for _ in 0..5 { tab.press_in(map(), "delete") }
  expect tab.count(css(".pane")) == 2 and settled_address(tab).ends_with("2jg5kjgm8&rounds=1")
  for _ in 0..5 { tab.click("Undo") }
  expect upright_gold(tab) == [0, 200]
}

test "there's no note for a kept cut in a round that isn't shown" {
  tab = open_settled("{rows_link}-2jg5kjgm8&rounds=1")
  expect credit(tab) == "" and not tab.is_visible("Forget my cut")
}

test "a kept cut has no search or chart, and the page's cuts beside it still do" {
  tab = open_settled("{two_kept}&rounds=2")
  expect tab.count(css(".chart")) == 0 and not tab.is_visible("Replay")
  tab.click("Next piece")
  expect tab.count(css(".chart")) == 1 and not tab.is_visible("Forget my cut")
  tab.click("Replay")
  expect summary(tab) == "Turning the blade…"
  expect tab.count(css(".blade.turning")) == 1 and tab.count(css(".blade.turning.watched")) == 1
  for key in ["m", "r"] { tab.press(key) }
  expect summary(tab) == "2 shards, each with 2 cats and 2 dogs"
}

test "forgetting a cut is a step for Undo, and none in the browser's history" {
  tab = open_settled("/?before")
  tab.visit("{two_kept}&rounds=2")
  tab.click("Forget my cut")
  expect credit(tab) == "1 of 3 cuts is yours." and settled_address(tab) == "{one_kept}&rounds=2"

  // Undo brings the cut back under a blade that's being turned.
  tab.type("Turn the blade", "50")
  tab.click("Undo")
  expect upright_gold(tab) == [0, 200] and tab.count(css(".blade.turning")) == 0
  expect tab.is_disabled("Undo") and settled_address(tab) == "{two_kept}&rounds=2"
  tab.back()
  expect tab.address() == "/?before"
}

test "a cut that's set aside can be forgotten too" {
  tab = open_settled("{rows_link}-1jg5kjgm8&rounds=1")
  expect tab.is_visible("Your cut isn't fair for these dots.")
  tab.click("Forget my cut")
  expect credit(tab) == "" and settled_address(tab) == rows
}

test "a new map drops the kept cuts, and Back or Undo restores them" {
  tab = open_settled("{two_kept}&rounds=2")
  expect tab.count(css(".toast")) == 0
  button = each("Spiral", "Surprise me", "Clear")
  tab.click(button)
  expect gold(tab).is_empty() and credit(tab) == "" and tab.address().split('-').list().size == 2
  if button == "Spiral" { expect tab.address() == address_of(Scene.spiral.town(), 2) }

  if each(true, false) { tab.back() } else { tab.click("Undo") }
  expect census(tab) == (4, 4) and tab.count(css(".pane")) == 4 and upright_gold(tab) == [0, 200]
}

test "Clear drops the kept cuts of a map that has no dots" {
  tab = open_settled("/?map=--1dw5kdwm8&rounds=1")
  tab.click("Clear")
  expect tab.address() == empty_map and tab.is_disabled("Clear")
}

test "kept cuts are drawn as fairly as any, with their gold, in later rounds and every layout" {
  crowd = town_at(rows).crowd
  tab = open_settled("{two_kept}&rounds={each(2, 3)}")
  owners = expect_fair(tab, crowd)
  expect tab.is_visible(css(".gilding.over")) and not tab.is_visible(css(".gilding.under"))

  // Both cuts are gilded on both sides, for the 890 and 795 units that they run.
  expect gold(tab).sum(((from, to)) => (to - from).length()).is_near(2.0 * (890.0 + 795.0), 3.0)
  for layout in ["Apart", "Lined up"] {
    tab.click(layout)
    expect expect_fair(tab, crowd) == owners
    expect tab.is_visible(css(".gilding.under")) and not tab.is_visible(css(".gilding.over"))
  }
}

test "on an empty map, a kept cut that misses the glass breaks no layout" {
  tab = open_settled("/?map=--1rs00rsrs&rounds=1")
  for layout in ["Apart", "Lined up", "Whole"] {
    tab.click(layout)
    expect tab.count(css(".pane")) == 2 and credit(tab) == "1 of 1 cuts is yours."
  }
}

test "the note counts several cuts that are set aside" {
  tab = open_settled("{one_kept}2005k00m83005k00m8&rounds=2")
  expect credit(tab) == "1 of 3 cuts is yours. 2 are set aside until they're fair again."
  expect summary(tab) == "4 shards, each with 1 cat and 1 dog"
}
