// The colors of the glass. They have names so that the page can say which side it means.
import ../rules/line { Kept }
import ../rules/mosaic { Rounds, cut_up, most_rounds, place_of }
import ../rules/plane { Crowd, Side }
import ../rules/shard { Edge, Split }

pub table Tint | color: Literal {
  ruby         | "#b8214f"
  sapphire     | "#1d55c4"
  amethyst     | "#6f34bd"
  emerald      | "#0c8a6a"
  copper       | "#cc561a"
  azure        | "#0f88b0"
  orchid       | "#b8359f"
  lime         | "#5a9422"
  indigo       | "#44309e"
  ochre        | "#b07c12"
  teal         | "#14707f"
  scarlet      | "#d23a3a"
  plum         | "#852063"
  iris         | "#5b63de"
  fern         | "#23753a"
  navy         | "#1a3c94"
  sky          | "#3b82dd"
  coral        | "#dd6553"
  bronze       | "#8a5a1e"
  rose         | "#d1497a"
  slate        | "#44598a"
  wine         | "#6e1832"
  lagoon       | "#1b9a9a"
  violet       | "#5a1f8f"
  olive        | "#7d8a1c"
  ocean        | "#0b5688"
  pink         | "#cf5cb4"
  lavender     | "#8478d6"
  jade         | "#2a9d55"
  moss         | "#4a6b24"
  mauve        | "#9657b5"
  rust         | "#9c3514"
}

// At each cut the half that's behind keeps its tint, and the other gets a new one.
pub fn tint_of(edges: [Edge]) -> Tint {
  claim never panics

  var number = 0
  for edge in reverse edges {
    number = (2 * number + Int(edge.side == :ahead)) % Tint.all.size
  }

  Tint.all[number]
}

pub fn tint_on(split: Split, side: Side) -> Tint { tint_of(split.half(side).edges) }

// The card and the drops name a side by its tint, so the two halves of a cut never share one.
pub proof fn halves_differ(split: Split) {
  require split.piece.edges.size < most_rounds
  claim tint_of(split.behind.edges) != tint_of(split.ahead.edges)
}

// Nor do any other two shards. Hairlines can lie on top of each other, and then a drop's tint is
// all that tells them apart.
pub proof fn shards_differ(crowd: Crowd, rounds: Rounds, kept: Kept) {
  spec shards = cut_up(crowd, rounds, kept: kept).shards
  claim every j in 0..shards.size {
    every i in 0..j { tint_of(shards[i].edges) != tint_of(shards[j].edges) }
  } by {
    other_sides_differ(shards[i].edges, shards[j].edges)
  }
}

proof fn other_sides_differ(a: [Edge], b: [Edge]) {
  require a.size == b.size <= most_rounds
  require any round in 0..a.size { a[round].side != b[round].side }
  claim tint_of(a) != tint_of(b)
}

// A slot's piece has one tint, whatever the dots are and whoever made the cuts before it.
pub proof fn places_keep_their_tints(
  crowd: Crowd,
  kept: Kept,
  other_crowd: Crowd,
  other_kept: Kept,
  rounds: Rounds,
) {
  spec shards = cut_up(crowd, rounds, kept: kept).shards
  spec others = cut_up(other_crowd, rounds, kept: other_kept).shards
  claim every i in 0..shards.size { tint_of(shards[i].edges) == tint_of(others[i].edges) } by {
    one_place_has_one_way(shards[i].edges, others[i].edges)
    same_sides_agree(shards[i].edges, others[i].edges)
  }
}

proof fn one_place_has_one_way(a: [Edge], b: [Edge]) {
  require a.size == b.size and place_of(a) == place_of(b)
  claim every round in 0..a.size { a[round].side == b[round].side }

  if a.size > 0 { one_place_has_one_way(a[..a.size - 1], b[..b.size - 1]) }
}

proof fn same_sides_agree(a: [Edge], b: [Edge]) {
  require a.size == b.size <= most_rounds
  require every round in 0..a.size { a[round].side == b[round].side }
  claim tint_of(a) == tint_of(b)
}

test "no two tints have the same color" {
  expect Set.of(Tint.all.map(tint => "{tint.color}")).size == Tint.all.size
}
