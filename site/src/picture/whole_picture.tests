// The judge looks at generated maps, whole and apart, and has to find each dot in its own shard.
import ../map/point { Point }
import ../map/scenes
import ../map/town { Town }
import ../map/towns { keep_some, long_street }
import ../rules/mosaic { Rounds, cut_up, rounds_possible }
import ../rules/plane { Kind }
import ./assembly { picture_of }
import ./drift { drifted }
import ./hidden { hidden_tints }
import ./judge { expect_even }
import ./outline { within }
import ./placement { Placement }
import ./tokens { tokens_of }

fn expect_shown_truly(map: Town, rounds: Rounds) {
  shards = cut_up(map.crowd, min(rounds, rounds_possible(map.crowd.size())), kept: map.kept).shards
  holders: List<Int> = tokens_of(shards).map(token => token.shard)
  whole = picture_of(shards, shards.map(_ => Placement {}))
  expect whole.owners() == holders
  expect_even(whole.shares(holders))
  expect whole.panes.sum(pane => pane.area()).is_near(within([]).area(), 0.01)
  whole.expect_named(hidden_tints(shards, tokens_of(shards)).map(tint => "{tint.name}"))

  // Once the shards are apart, each dot touches just one, so that it needs no drop.
  places = drifted(shards)
  var apart = picture_of(shards, places)
  for edit dot in apart.dots { dot.drops.clear() }
  expect apart.owners() == holders
  apart.expect_slid_from(whole, places[0].scale)
  apart.expect_roomy(places[0].scale)
}

test "each dot of a surprise is seen in the shard that has it" (seed: Int, rounds: Rounds) {
  expect_shown_truly(scenes.surprise(seed), rounds)
}

type Block = Int where -4 <= it <= 4

fn grid_town(dots: [(Kind, Block, Block)]) -> Town {
  var map = Town()
  for (kind, x, y) in dots {
    spot = Point { x: F64(70 * x), y: F64(70 * y) }
    if map.nearest(spot, 1.0) is none { map.add(kind, spot) }
  }

  map
}

test "so is each dot of a grid, where cuts run along rows and meet on dots" (
  dots: List<(Kind, Block, Block)>,
  rounds: Rounds,
) {
  expect_shown_truly(grid_town(dots), rounds)
}

// Dots that are put on the same spot are packed round it, as tightly as Whole allows.
type Throng = Int where 1 <= it <= 40

test "so is each dot of some throngs, whether or not they're snapped" (
  throngs: List<(Kind, Block, Block, Throng)>,
  is_snapped: Bool,
  rounds: Rounds,
) {
  var map = Town()
  for (kind, x, y, size) in throngs[..min(throngs.size, 4)] {
    for _ in 0..size { map.add(kind, Point { x: F64(100 * x), y: F64(100 * y) }) }
  }

  if is_snapped { map.snap() }
  expect_shown_truly(map, rounds)
}

test "so is each dot of a street, where most shards are hairlines" (kinds: u64, rounds: Rounds) {
  expect_shown_truly(long_street(kinds), rounds)
}

test "so is each dot when cuts are kept, and when an edit has set some aside" (
  dots: List<(Kind, Block, Block)>,
  rounds: Rounds,
  picks: u32,
) {
  var map = grid_town(dots)
  keep_some(edit map, picks)
  expect_shown_truly(map, rounds)
  map.remove(0)
  expect_shown_truly(map, rounds)
}

// With sixteen tints, two shards that touched the same dot here were both orchid.
test "a drop tells apart two of 32 shards that lie along the first cut" {
  expect_shown_truly(long_street(each(1, 3)), 5)
}
