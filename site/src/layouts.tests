import test_tabs { BrowserTab, css }
import ./map/point { Point }
import ./reading { click_at, dot_position, finish_search, open_settled }

with test_tabs

fn positions(tab: BrowserTab) -> List<Point> { List.filled_by(80, i => dot_position(tab, i + 1)) }

test "in the line-up, the dots on each card are those that its captions count" {
  tab = open_settled()
  tab.click("Cut again")
  tab.click("Cut again")
  tab.click("Lined up")
  one_card: List<Text> = ["6 cats", "4 dogs"]
  expect tab.texts(css(".holds")) == one_card.repeat(8)

  // There are two rows of four cards.
  cards =
    positions(tab).map(at => ((at.x + 500.0) / 250.0).floor() + if at.y > 0.0 { 4.0 } else { 0.0 })
  for card in 0..8 {
    expect cards[..48].count(it => it == F64(card)) == 6
    expect cards[48..].count(it => it == F64(card)) == 4
  }

  expect Set.of(positions(tab).map(at => "{at}")).size == 80
}

test "shards drift away from each other, and a click on them brings every dot home" {
  tab = open_settled()
  homes = positions(tab)
  tab.click("Cats")
  tab.click("Apart")
  for i, at in positions(tab) { expect at != homes[i] }
  click_at(tab, 0.0, 410.0)
  expect tab.attribute("Whole", "aria-pressed") == "true"
  expect positions(tab) == homes and tab.count(css(".dot")) == 80
}

test "a line-up closes for the next search, and then opens with the new shards" {
  tab = open_settled()
  tab.click("Lined up")
  expect tab.count(css(".share")) == 2
  tab.click("Cut again")
  expect tab.count(css(".share")) == 0 and tab.count(css(".blade.turning")) == 2
  finish_search(tab)
  expect tab.count(css(".share")) == 4
}
