import ../map/scenes { Scene }
import ../map/towns { long_street }
import ../map/town { Town }
import ../rules/mosaic { Rounds, cut_up, rounds_possible }
import ../rules/plane { Kind }
import ../rules/samples { line_at, looks_fair }
import ../rules/shard { Shard }
import ./drift { drifted }
import ./hidden { hidden_tints }
import ./judge { Picture, SeenDot, SeenDrop, SeenPane, expect_even }
import ./outline { within }
import ./tints { tint_of }
import ./tokens { tokens_of }

// Puts the parts together as the views do, which is quick enough to try on thousands of maps.
fn picture_of(shards: [Shard], places: [Placement]) -> Picture {
  Picture {
    panes: List.filled_by(shards.size, i => SeenPane {
      corners: within(shards[i].edges).corners.map(corner => places[i].apply(corner)),
      color: tint_of(shards[i].edges).name,
    }),
    dots: tokens_of(shards).map(token => SeenDot {
      at: places[token.shard].apply(point.of_dot(token.dot)),
      is_cat: token.kind == :cat,
      drops: token.pointers.map(pointer => SeenDrop {
        degrees: pointer.degrees,
        color: token.tint.name,
        is_exact: pointer.is_exactly_on,
      }),
    }),
  }
}

fn expect_shown_truly(map: Town, rounds: Rounds) {
  shards = cut_up(map.crowd, min(rounds, rounds_possible(map.crowd.size())), kept: map.kept).shards
  holders: List<Int> = tokens_of(shards).map(token => token.shard)
  whole = picture_of(shards, shards.map(_ => Placement {}))
  expect whole.owners() == holders
  expect_even(whole.shares(holders))
  expect whole.panes.sum(pane => pane.area()).is_near(within([]).area(), 0.01)
  whole.expect_named(hidden_tints(shards, tokens_of(shards)).map(tint => "{tint.name}"))

  // Once the shards are apart, each dot touches just one, so that it needs no drop.
  places = drifted(shards)
  var apart = picture_of(shards, places)
  for edit dot in apart.dots { dot.drops.clear() }
  expect apart.owners() == holders
  apart.expect_slid_from(whole, places[0].scale)
  apart.expect_roomy(places[0].scale)
}

test "each dot of a surprise is seen in the shard that has it" (seed: Int, rounds: Rounds) {
  expect_shown_truly(scenes.surprise(seed), rounds)
}

type Block = Int where -4 <= it <= 4

fn grid_town(dots: [(Kind, Block, Block)]) -> Town {
  var map = Town()
  for (kind, x, y) in dots {
    spot = Point { x: F64(70 * x), y: F64(70 * y) }
    if map.nearest(spot, 1.0) is none { map.add(kind, spot) }
  }

  map
}

test "so is each dot of a grid, where cuts run along rows and meet on dots" (
  dots: List<(Kind, Block, Block)>,
  rounds: Rounds,
) {
  expect_shown_truly(grid_town(dots), rounds)
}

// Dots that are put on the same spot are packed round it, as tightly as Whole allows.
type Throng = Int where 1 <= it <= 40

test "so is each dot of some throngs, whether or not they're snapped" (
  throngs: List<(Kind, Block, Block, Throng)>,
  is_snapped: Bool,
  rounds: Rounds,
) {
  var map = Town()
  for (kind, x, y, size) in throngs[..min(throngs.size, 4)] {
    for _ in 0..size { map.add(kind, Point { x: F64(100 * x), y: F64(100 * y) }) }
  }

  if is_snapped { map.snap() }
  expect_shown_truly(map, rounds)
}

test "so is each dot of a street, where most shards are hairlines" (kinds: u64, rounds: Rounds) {
  expect_shown_truly(long_street(kinds), rounds)
}

// Keeps a fair line through two of its dots in about half of the pieces, as the bits of `picks`
// say.
fn keep_some(edit map: Town, picks: u32) {
  for rounds in 1..=rounds_possible(map.crowd.size()) {
    splits = cut_up(map.crowd, rounds, kept: map.kept).splits
    for at, split in splits {
      slot = splits.size + at
      if (picks >> slot) & 1 == 1 { continue }
      dots = split.piece.crowd.cats + split.piece.crowd.dogs
      lines = dots.flat_map(a => dots.filter(b => b != a).map(b => line_at(a.x, a.y, b.x, b.y)))
      fair = lines.filter(line => looks_fair(line, split.piece.crowd))

      // So the keys, which can put each end on any dot, can always find a cut.
      expect dots.size < 2 or not fair.is_empty()
      if not fair.is_empty() { map.keep(slot, fair[Int(picks) % fair.size]) }
    }
  }
}

test "so is each dot when cuts are kept, and when an edit has set some aside" (
  dots: List<(Kind, Block, Block)>,
  rounds: Rounds,
  picks: u32,
) {
  var map = grid_town(dots)
  keep_some(edit map, picks)
  expect_shown_truly(map, rounds)
  map.remove(0)
  expect_shown_truly(map, rounds)
}

// With sixteen tints, two shards that touched the same dot here were both orchid.
test "a drop tells apart two of 32 shards that lie along the first cut" {
  expect_shown_truly(long_street(each(1, 3)), 5)
}

test "whichever cuts are kept, a scene drifts apart at three quarters of its size or more" (
  scene: Scene,
  picks: u32,
) {
  var map = scene.town()
  keep_some(edit map, picks)
  for rounds in 1..=rounds_possible(map.crowd.size()) {
    shards = cut_up(map.crowd, rounds, kept: map.kept).shards
    places = drifted(shards)
    expect places.all(place => place.scale == places[0].scale) and places[0].scale >= 0.75
    picture_of(shards, places).expect_roomy(places[0].scale)
  }
}

test "an empty map comes apart, even if its kept cut misses the glass" {
  var map = Town()
  map.keep(1, line_at(each(0, 500), -500, 500, 500))
  shards = cut_up(map.crowd, 1, kept: map.kept).shards
  picture_of(shards, drifted(shards)).expect_roomy(drifted(shards)[0].scale)
}
