// The dots as they're drawn. They're read from the shards, so the picture shows what those hold.
import ../rules/plane { Dot, Kind }
import ../rules/shard { Edge, Shard }
import ./tints { Tint, tint_of }

// A dot this near to a cut looks as if it's on the lead, even when it's strictly to one side.
const graze = 3.5

// Shows which side of a cut has a dot, by pointing there.
pub data Pointer { degrees: F64, is_exactly_on: Bool }

// `shard` is the index of the shard that has it, and `rank` its place among its kind there.
pub data Token {
  key id: Int,
  kind: Kind,
  dot: Dot,
  shard: Int,
  rank: Int,
  tint: Tint,
  pointers: List<Pointer>,
}

// They're in the same order however the map is cut, so that each keeps its element.
pub fn tokens_of(shards: [Shard]) -> List<Token> {
  var tokens = List<Token>()
  for shard, part in shards {
    tint = tint_of(part.edges)
    for kind in Kind.all {
      for rank, dot in part.crowd.of_kind(kind) {
        tokens.push(Token {
          id: dot.id,
          kind,
          dot,
          shard,
          rank,
          tint,
          pointers: pointers(dot, part.edges),
        })
      }
    }
  }

  tokens.sorted_by(token => (Int(token.kind), token.id))
}

fn pointers(dot: Dot, edges: [Edge]) -> List<Pointer> {
  edges.filter(edge => edge.cut.distance_to(dot) < graze).map(edge => Pointer {
    degrees: edge.inward_degrees(),
    is_exactly_on: edge.cut.side_of(dot) is none,
  })
}
