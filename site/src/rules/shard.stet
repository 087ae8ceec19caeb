// A piece of the map, and how one piece is cut in two.
import ./compass { Spoke }
import ./line { Line }
import ./plane { Crowd, Cut, Direction, Dot, Side }
import ./search { find_cut }
import ./settle { settle }
import ./shares { share_out }

// A cut that bounds a shard, and the side of it that the shard is on. A kept cut is one that
// someone drew, and any other is the page's.
pub data Edge { cut: Cut, side: Side, is_kept: Bool = false }

pub fn Edge.admits(self, dot: Dot) -> Bool {
  claim result == (@cut.side_of(dot) is none or @cut.side_of(dot) == @side)

  @cut.side_of(dot) != @side.other()
}

// The angle that points from the cut into the shard.
pub fn Edge.inward_degrees(self) -> F64 {
  @cut.facing.degrees() + if @side == :ahead { 0.0 } else { 180.0 }
}

// `edges` has the cuts that made it, the first one first.
pub type Shard { pub readonly crowd: Crowd, pub readonly edges: List<Edge> }
  // A shard's dots are inside it, or on its edge.
  claim every edge in @edges {
    (every dot in @crowd.cats { edge.admits(dot) })
      and (every dot in @crowd.dogs { edge.admits(dot) })
  }

pub fn whole(crowd: Crowd) -> Shard {
  claim result.crowd == crowd and result.edges.is_empty()

  Shard { crowd, edges: [] }
}

// One cut, with the piece that it divided and the directions that its search tried. A kept cut
// had no search, and only ever faced one way.
pub type Split {
  pub readonly piece: Shard,
  pub readonly cut: Cut,
  pub readonly is_kept: Bool,
  pub readonly tries: List<Direction>,
  pub readonly behind: Shard,
  pub readonly ahead: Shard,
}
  // At most half of either kind is strictly on each side.
  claim @cut.halves_both(@piece.crowd)
  // The two shares of each kind differ by at most one, and so do their totals.
  claim (@behind.crowd.cats.size - @ahead.crowd.cats.size).abs() <= 1
  claim (@behind.crowd.dogs.size - @ahead.crowd.dogs.size).abs() <= 1
  claim (@behind.crowd.size() - @ahead.crowd.size()).abs() <= 1
  // A spare cat is behind the cut, and a spare dog ahead of it.
  claim @behind.crowd.cats.size >= @ahead.crowd.cats.size
  claim @behind.crowd.dogs.size <= @ahead.crowd.dogs.size
  // No dot is lost or doubled.
  claim is_permutation(@behind.crowd.cats + @ahead.crowd.cats, @piece.crowd.cats)
  claim is_permutation(@behind.crowd.dogs + @ahead.crowd.dogs, @piece.crowd.dogs)
  // The halves are the two sides of that cut.
  claim @behind.edges == @piece.edges + [Edge { cut: @cut, side: :behind, is_kept: @is_kept }]
  claim @ahead.edges == @piece.edges + [Edge { cut: @cut, side: :ahead, is_kept: @is_kept }]

pub fn Split.new(piece: Shard, kept: Line? = none) -> Split {
  claim identical(result.piece, piece)
  claim follows(result, kept)

  if kept is some(line) and line.is_fair(piece.crowd) {
    return divide(piece, line.cut(), true, [line.cut().facing])
  }

  search = find_cut(piece.crowd, first_spoke(piece))
  divide(piece, settle(piece.crowd, search.cut), false, search.tries)
}

// A kept line is the cut exactly while it's fair for the dots that the piece has.
pub spec fn follows(split: Split, kept: Line?) -> Bool {
  line = kept else return not split.is_kept
  split.is_kept == line.is_fair(split.piece.crowd) and if split.is_kept { split.cut == line.cut() }
}

fn divide(piece: Shard, cut: Cut, is_kept: Bool, take tries: List<Direction>) -> Split {
  proved require cut.halves_both(piece.crowd)
  claim identical(result.piece, piece) and result.cut == cut and result.is_kept == is_kept

  // A spare cat and a spare dog go opposite ways, which keeps the totals even too.
  cats = share_out(piece.crowd.cats, cut, :behind)
  dogs = share_out(piece.crowd.dogs, cut, :ahead)
  behind =
    piece.part(Edge { cut, side: :behind, is_kept }, Crowd { cats: cats.behind, dogs: dogs.behind })
  ahead =
    piece.part(Edge { cut, side: :ahead, is_kept }, Crowd { cats: cats.ahead, dogs: dogs.ahead })
  Split { piece, cut, is_kept, tries, behind, ahead }
}

pub fn Split.half(self, side: Side) -> read Shard {
  claim result.edges == @piece.edges + [Edge { cut: @cut, side, is_kept: @is_kept }]

  if side == :behind { @behind } else { @ahead }
}

fn Shard.part(self, edge: Edge, crowd: Crowd) -> Shard {
  proved require every dot in crowd.cats { @crowd.cats.has(dot) and edge.admits(dot) }
  proved require every dot in crowd.dogs { @crowd.dogs.has(dot) and edge.admits(dot) }

  Shard { crowd, edges: @edges + [edge] }
}

// Where several cuts would do, the search takes the first that it meets. So it starts a little
// before square to the piece's newest edge, which makes for panes and not strips.
pub fn first_spoke(piece: Shard) -> Spoke {
  newest = piece.edges.last() else return 0
  compass.nearest_spoke(newest.cut.facing.degrees() + 60.0)
}
