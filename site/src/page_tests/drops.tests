// The drops and arrowheads that say which shard gets a dot on a line.
import test_tabs { BrowserTab, css, open_tab, wait }
import ../map/point { Point }
import ../map/scenes
import ../map/town { Town }
import ../map/towns { long_street }
import ../picture/tints { Tint }
import ../rules/mosaic { Rounds }
import ../rules/plane { Kind }
import ./helpers/actions { clearing, click_at, finish_search, open_settled }
import ./helpers/addresses { address_of, odd_link }
import ./helpers/readings { numbers, slider }

with test_tabs

// The shapes of one layer, which has a group for each dot.
fn shapes_in(tab: BrowserTab, layer: Str) -> List<Text> {
  var shapes = List<Text>()
  for n in 1..=tab.count(css("{layer} > *")) {
    group = "{layer} > :nth-child({n})"
    for m in 1..=tab.count(css("{group} > *")) { shapes.push("{group} > :nth-child({m})") }
  }

  shapes
}

fn tint_of_shape(tab: BrowserTab, shape: Str) -> Tint {
  fill = tab.attribute(css(shape), "fill")
  Tint.all.first_where(tint => fill == "{tint.color}") else panic("{shape} has no tint")
}

fn expect_marked(tab: BrowserTab, cats: [Tint], dogs: [Tint]) {
  for (kind, tints) in [("cat", cats), ("dog", dogs)] {
    expect tab.count(css(".for-{kind} .exact")) == tints.size
    for tint in tints {
      expect tab.is_visible(css(".for-{kind} .exact[fill='{tint.color}']"))
    }
  }

  for layer in [".arrowheads:not(.rims)", ".rims"] {
    expect shapes_in(tab, layer).map(shape => tint_of_shape(tab, shape)) == cats + dogs
  }
}

test "turning one piece's blade leaves the other piece its drops and arrowheads" {
  tab = open_settled("{odd_link}&rounds=2")
  expect_marked(tab, [:ruby, :sapphire], [:amethyst, :emerald])
  tab.type("Turn the blade", "5")
  expect_marked(tab, [:sapphire], [:emerald])
  tab.click("Next piece")
  tab.type("Turn the blade", "5")
  expect_marked(tab, [:ruby], [:amethyst])
  tab.click("Back to the cut")
  expect_marked(tab, [:ruby, :sapphire], [:amethyst, :emerald])
}

data Mark { layer: Text, tint: Tint, class: Text?, turn: Text? }

fn marks(tab: BrowserTab) -> List<Mark> {
  var found = List<Mark>()
  for layer in [".pointers", ".arrowheads:not(.rims)", ".rims"] {
    for shape in shapes_in(tab, layer) {
      found.push(Mark {
        layer,
        tint: tint_of_shape(tab, shape),
        class: tab.attribute(css(shape), "class"),
        turn: tab.attribute(css(shape), "transform"),
      })
    }
  }

  found
}

type Piece = Int where 0 <= it < 16
type Offset = Int where 1 <= it <= 180

fn expect_only_own_marks_hidden(town: Town, rounds: Rounds, piece: Piece, offset: Offset) {
  tab = open_tab(address_of(town, rounds))
  tab.press("escape")
  before = marks(tab)
  for _ in 0..piece % tab.count(css(".blade")) { tab.click("Next piece") }
  own = tab.texts(css(".sides span"))
  on_cut = slider(tab)
  tab.type("Turn the blade", "{(on_cut + offset) % 181}")
  expect marks(tab) == before.filter(mark => not own.has(mark.tint.name))
  tab.type("Turn the blade", "{on_cut}")
  expect marks(tab) == before
}

// On a grid, many dots share a line.
type Block = Int where -2 <= it <= 2
type Houses = List<(Kind, Block, Block)> where 4 <= it.size <= 10

test "any blade that's turned by hand hides the marks of its own two shards, and changes no others" (
  houses: Houses,
  rounds: Rounds,
  piece: Piece,
  offset: Offset,
) {
  set_time_limit(2m)
  var town = Town()
  for (kind, x, y) in houses { town.add(kind, Point { x: F64(x), y: F64(y) } * 140.0) }
  expect_only_own_marks_hidden(town, rounds, piece, offset)
}

test "so does one of many, in a crowd or on a street" {
  set_time_limit(2m)
  town = each(scenes.surprise(0), long_street(3))
  (rounds, piece) = each((2, 0), (4, 7), (5, 10))
  expect_only_own_marks_hidden(town, rounds, piece, 1)
}

test "a search hides every drop until its last blade has come to rest" {
  tab = open_settled("{odd_link}&rounds=3")
  tab.click("Replay")
  var counts = Set<Int>()
  while tab.count(css(".blade.turning")) > 0 {
    counts.add(tab.count(css(".blade.turning")))
    expect tab.count(css("#map .pointer, .arrowheads path")) == 0
    wait(100ms)
  }

  expect counts.size > 1 and tab.count(css("#map .pointer")) > 0
}

test "dots on the line point into the glass of the color that the card names" {
  // A cat and a dog on a level line. The cat goes up to ruby, and the dog down to sapphire.
  tab = open_settled("/?map=99dw-hhdw&rounds=1")
  expect tab.has_text(css(".verdict"), "1 cat goes to ruby and 1 dog goes to sapphire")
  expect numbers(tab, ".for-cat .pointer", "transform") == [270.0]
  expect numbers(tab, ".for-dog .pointer", "transform") == [90.0]
  expect tab.attribute(css(".panes > :first-child .glass"), "fill") == "#b8214f"
  expect tab.attribute(css(".panes > :last-child .glass"), "fill") == "#1d55c4"
  ruby = numbers(tab, ".panes > :first-child .glass", "points")
  for corner in ruby.chunks(2) { expect corner[1] <= 0.0 }
}

test "a street of dots that are all on the line is still shared evenly" {
  tab = open_settled()
  tab.click("One street")
  finish_search(tab)
  expect tab.count(css("#map .pointer.exact")) == 14
  tab.click("Cut again")
  finish_search(tab)
  tab.click("Lined up")
  expect tab.texts(css(".holds.cat")) == ["2 cats", "2 cats", "2 cats", "2 cats"]
  expect tab.texts(css(".holds.dog")) == ["1 dog", "2 dogs", "1 dog", "2 dogs"]

  // The street passes 11 units from the middle, which moves 1.6% of the map to one side.
  expect tab.texts(css(".area")) == ["0.0% of map", "52% of map", "48% of map", "0.0% of map"]
}

test "an odd dog out sits on the line, and is marked with the side that gets it" {
  tab = open_settled()
  expect tab.count(css("#map .pointer.exact")) == 0
  tab.click("Dogs")
  click_at(tab, clearing.x, clearing.y)
  expect tab.count(css("#map .pointer.exact")) == 1
  expect tab.attribute(css(".for-dog .pointer.exact"), "fill") == "#1d55c4"
}

test "the drops are in sight, whole or apart" {
  tab = open_settled("/?map=99dw-hhdw&rounds=1")
  tab.click(each("Whole", "Apart"))
  wait(2s)
  expect tab.is_visible(css(".for-cat .pointer")) and tab.is_visible(css(".for-dog .pointer"))
}
