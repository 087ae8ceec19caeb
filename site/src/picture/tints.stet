// The colors of the glass. They have names so that the page can say which side it means.
import ../rules/mosaic { most_rounds }
import ../rules/shard { Edge, Split }

pub table Tint | color: Literal {
  ruby         | "#b8214f"
  sapphire     | "#1d55c4"
  amethyst     | "#6f34bd"
  emerald      | "#0c8a6a"
  copper       | "#cc561a"
  azure        | "#0f88b0"
  orchid       | "#b8359f"
  lime         | "#5a9422"
  indigo       | "#44309e"
  ochre        | "#b07c12"
  teal         | "#14707f"
  scarlet      | "#d23a3a"
  plum         | "#852063"
  iris         | "#5b63de"
  fern         | "#23753a"
  navy         | "#1a3c94"
}

// At each cut the half that's behind keeps its tint, and the other gets a new one. The fifth round
// runs out of tints, so it borrows them from the other side of the first cut.
pub fn tint_of(edges: [Edge]) -> Tint {
  var number = 0
  for round, edge in edges {
    if edge.side == :ahead {
      number += if round < 4 { 1 << round } else { 7 }
    }
  }

  Tint.all[number % Tint.all.size]
}

// The card and the drops name a side by its tint, so the two halves of a cut never share one.
pub proof fn halves_differ(split: Split) {
  require split.piece.edges.size < most_rounds
  claim tint_of(split.behind.edges) != tint_of(split.ahead.edges)
}

// Two shards only share a tint in the fifth round, and then the first cut is between them.
pub proof fn tints_are_seldom_shared(a: [Edge], b: [Edge]) {
  require a.size == b.size <= most_rounds
  require any round in 0..a.size { a[round].side != b[round].side }
  claim if tint_of(a) == tint_of(b) { a.size == 5 and a[0].side != b[0].side }
}

test "no two tints have the same color" {
  expect Set.of(Tint.all.map(tint => "{tint.color}")).size == Tint.all.size
}
