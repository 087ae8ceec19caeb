// How many dots a cut has on each side, for the card's bars and its chart.
import ../rules/plane { Cut, Dot }
import ../rules/shard { Split }
import ./swing { blade_at }

pub data Tally { behind: Int, on_line: Int, ahead: Int }

pub fn tally(cut: Cut, dots: [Dot]) -> Tally {
  Tally {
    behind: dots.count(dot => cut.side_of(dot) == :behind),
    on_line: dots.count(dot => cut.side_of(dot) is none),
    ahead: dots.count(dot => cut.side_of(dot) == :ahead),
  }
}

// How uneven the dogs are when the blade has turned so far, from -1 if all are behind it to 1 if
// all are ahead.
pub fn tilt(split: Split, turn: F64) -> F64 {
  blade = blade_at(split, turn)
  if blade.heavy_side is none { return 0.0 }
  dogs = tally(blade.cut, split.piece.crowd.dogs)
  F64(dogs.ahead - dogs.behind) / F64(split.piece.crowd.dogs.size)
}
