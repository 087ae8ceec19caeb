// Which drops and arrowheads show while a blade turns.
import test_tabs { BrowserTab, css, wait }
import ./picture/tints { Tint }
import ./reading { odd_link, open_settled }

with test_tabs

// The shapes of one layer, which has a group for each dot.
fn shapes_in(tab: BrowserTab, layer: Str) -> List<Text> {
  var shapes = List<Text>()
  for n in 1..=tab.count(css("{layer} > *")) {
    group = "{layer} > :nth-child({n})"
    for m in 1..=tab.count(css("{group} > *")) { shapes.push("{group} > :nth-child({m})") }
  }

  shapes
}

fn tint_of_shape(tab: BrowserTab, shape: Str) -> Tint {
  fill = tab.attribute(css(shape), "fill")
  Tint.all.first_where(tint => fill == "{tint.color}") else panic("{shape} has no tint")
}

fn expect_marked(tab: BrowserTab, cats: [Tint], dogs: [Tint]) {
  for (kind, tints) in [("cat", cats), ("dog", dogs)] {
    expect tab.count(css(".for-{kind} .exact")) == tints.size
    for tint in tints {
      expect tab.is_visible(css(".for-{kind} .exact[fill='{tint.color}']"))
    }
  }

  for layer in [".arrowheads:not(.rims)", ".rims"] {
    expect shapes_in(tab, layer).map(shape => tint_of_shape(tab, shape)) == cats + dogs
  }
}

test "turning one piece's blade leaves the other piece its drops and arrowheads" {
  tab = open_settled("{odd_link}&rounds=2")
  expect_marked(tab, [:ruby, :sapphire], [:amethyst, :emerald])
  tab.type("Turn the blade", "5")
  expect_marked(tab, [:sapphire], [:emerald])
  tab.click("Next piece")
  tab.type("Turn the blade", "5")
  expect_marked(tab, [:ruby], [:amethyst])
  tab.click("Back to the cut")
  expect_marked(tab, [:ruby, :sapphire], [:amethyst, :emerald])
}

test "a search hides every drop until its last blade has come to rest" {
  tab = open_settled("{odd_link}&rounds=3")
  tab.click("Replay")
  var counts = Set<Int>()
  while tab.count(css(".blade.turning")) > 0 {
    counts.add(tab.count(css(".blade.turning")))
    expect tab.count(css("#map .pointer, .arrowheads path")) == 0
    wait(100ms)
  }

  expect counts.size > 1 and tab.count(css("#map .pointer")) > 0
}
