// The dots as they're drawn. They're read from the shards, so the picture shows what those hold.
import ../rules/plane { Dot, Kind }
import ../rules/shard { Edge, Shard }
import ./tints { Tint, tint_of }

// A dot this near to a cut looks as if it's on the lead, even when it's strictly to one side.
const graze = 3.5

// Shows which side of a cut has a dot, by pointing there.
pub data Pointer { degrees: F64, is_exactly_on: Bool }

// `shard` is the index of the shard that has it, in the list that `tokens_of` was given. `rank` is
// its place among its kind there.
pub data Token {
  key id: Int,
  kind: Kind,
  dot: Dot,
  shard: Int,
  rank: Int,
  tint: Tint,
  pointers: List<Pointer>,
}

// They're in the same order however the map is cut, so that each keeps its element.
pub fn tokens_of(shards: [Shard]) -> List<Token> {
  // No dot is lost or doubled on its way to the screen.
  claim is_permutation(result.map(figure_of), shards.flat_map(figures_in))
  claim every token in result { shows_its_shard(token, shards) }

  var tokens = List<Token>()
  for shard, _ in shards {
    invariant tokens.map(figure_of) == shards[..shard].flat_map(figures_in)

    tokens.append(tokens_in(shards, shard, :cat))
    tokens.append(tokens_in(shards, shard, :dog))
  }

  tokens.sorted_by(token => (Int(token.kind), token.id))
}

fn tokens_in(shards: [Shard], shard: Int, kind: Kind) -> List<Token> {
  proved require 0 <= shard < shards.size
  claim result.map(figure_of) == shards[shard].crowd.of_kind(kind).map(dot => (kind, dot))
  claim every token in result { shows_its_shard(token, shards) }

  part = shards[shard]
  tint = tint_of(part.edges)
  var tokens = List<Token>()
  for rank, dot in part.crowd.of_kind(kind) {
    tokens.push(Token {
      id: dot.id,
      kind,
      dot,
      shard,
      rank,
      tint,
      pointers: pointers(dot, part.edges),
    })
  }

  tokens
}

fn pointers(dot: Dot, edges: [Edge]) -> List<Pointer> {
  claim marks_each_line(result, dot, edges)

  var drops = List<Pointer>()
  for edge in edges {
    is_exactly_on = edge.cut.side_of(dot) is none
    if is_exactly_on or edge.cut.distance_to(dot) < graze {
      drops.push(Pointer { degrees: edge.inward_degrees(), is_exactly_on })
    }
  }

  drops
}

spec fn figure_of(token: Token) -> (Kind, Dot) { (token.kind, token.dot) }

spec fn figures_in(part: Shard) -> [(Kind, Dot)] {
  part.crowd.cats.map(dot => (Kind.cat, dot)) + part.crowd.dogs.map(dot => (Kind.dog, dot))
}

spec fn shows_its_shard(token: Token, shards: [Shard]) -> Bool {
  part = shards.get(token.shard) else return false
  part.crowd.of_kind(token.kind).get(token.rank) == token.dot
    and token.id == token.dot.id
    and token.tint == tint_of(part.edges)
    and marks_each_line(token.pointers, token.dot, part.edges)
}

// A dot has a white-rimmed drop for each edge that it's on, from whichever round, and for no other.
spec fn marks_each_line(drops: [Pointer], dot: Dot, edges: [Edge]) -> Bool {
  identical(
    drops.filter(drop => drop.is_exactly_on).map(drop => drop.degrees),
    edges.filter(edge => edge.cut.side_of(dot) is none).map(edge => edge.inward_degrees()),
  )
}
