// Which drops and arrowheads show while a blade turns.
import test_tabs { BrowserTab, css, open_tab, wait }
import ./map/link
import ./map/scenes
import ./map/towns { long_street }
import ./picture/tints { Tint }
import ./reading { odd_link, open_settled }
import ./rules/mosaic { Rounds }

with test_tabs

// The shapes of one layer, which has a group for each dot.
fn shapes_in(tab: BrowserTab, layer: Str) -> List<Text> {
  var shapes = List<Text>()
  for n in 1..=tab.count(css("{layer} > *")) {
    group = "{layer} > :nth-child({n})"
    for m in 1..=tab.count(css("{group} > *")) { shapes.push("{group} > :nth-child({m})") }
  }

  shapes
}

fn tint_of_shape(tab: BrowserTab, shape: Str) -> Tint {
  fill = tab.attribute(css(shape), "fill")
  Tint.all.first_where(tint => fill == "{tint.color}") else panic("{shape} has no tint")
}

fn expect_marked(tab: BrowserTab, cats: [Tint], dogs: [Tint]) {
  for (kind, tints) in [("cat", cats), ("dog", dogs)] {
    expect tab.count(css(".for-{kind} .exact")) == tints.size
    for tint in tints {
      expect tab.is_visible(css(".for-{kind} .exact[fill='{tint.color}']"))
    }
  }

  for layer in [".arrowheads:not(.rims)", ".rims"] {
    expect shapes_in(tab, layer).map(shape => tint_of_shape(tab, shape)) == cats + dogs
  }
}

test "turning one piece's blade leaves the other piece its drops and arrowheads" {
  tab = open_settled("{odd_link}&rounds=2")
  expect_marked(tab, [:ruby, :sapphire], [:amethyst, :emerald])
  tab.type("Turn the blade", "5")
  expect_marked(tab, [:sapphire], [:emerald])
  tab.click("Next piece")
  tab.type("Turn the blade", "5")
  expect_marked(tab, [:ruby], [:amethyst])
  tab.click("Back to the cut")
  expect_marked(tab, [:ruby, :sapphire], [:amethyst, :emerald])
}

data Mark { layer: Text, tint: Tint, class: Text?, turn: Text? }

fn marks(tab: BrowserTab) -> List<Mark> {
  var found = List<Mark>()
  for layer in [".pointers", ".arrowheads:not(.rims)", ".rims"] {
    for shape in shapes_in(tab, layer) {
      found.push(Mark {
        layer,
        tint: tint_of_shape(tab, shape),
        class: tab.attribute(css(shape), "class"),
        turn: tab.attribute(css(shape), "transform"),
      })
    }
  }

  found
}

type Piece = Int where 0 <= it < 16
type Offset = Int where 1 <= it <= 180

test "any blade that's turned by hand hides the marks of its own two shards, and changes no others" (
  seed: Int,
  is_street: Bool,
  rounds: Rounds,
  piece: Piece,
  offset: Offset,
) {
  set_time_limit(2m)
  town = if is_street { long_street(u64.wrap(seed)) } else { scenes.surprise(seed) }
  tab = open_tab("/?map={link.write(town)}&rounds={rounds}")
  tab.press("escape")
  before = marks(tab)
  for _ in 0..piece % tab.count(css(".blade")) { tab.click("Next piece") }
  own = tab.texts(css(".sides span"))
  on_cut = tab.value("Turn the blade").to_int() else panic("the slider has no value")
  tab.type("Turn the blade", "{(on_cut + offset) % 181}")
  expect marks(tab) == before.filter(mark => not own.has(mark.tint.name))
  tab.type("Turn the blade", "{on_cut}")
  expect marks(tab) == before
}

test "a search hides every drop until its last blade has come to rest" {
  tab = open_settled("{odd_link}&rounds=3")
  tab.click("Replay")
  var counts = Set<Int>()
  while tab.count(css(".blade.turning")) > 0 {
    counts.add(tab.count(css(".blade.turning")))
    expect tab.count(css("#map .pointer, .arrowheads path")) == 0
    wait(100ms)
  }

  expect counts.size > 1 and tab.count(css("#map .pointer")) > 0
}
