// The figures that show whether a cut is fair.
import ../rules/plane { Cut, Dot, Kind, Side }
import ../rules/shard { Split }
import ./swing { blade_at }
import ./tints { Tint, tint_of }

pub data Tally { behind: Int, on_line: Int, ahead: Int }

pub fn tally(cut: Cut, dots: [Dot]) -> Tally {
  Tally {
    behind: dots.count(dot => cut.side_of(dot) == :behind),
    on_line: dots.count(dot => cut.side_of(dot) is none),
    ahead: dots.count(dot => cut.side_of(dot) == :ahead),
  }
}

pub fn tint_on(split: Split, side: Side) -> Tint { tint_of(split.half(side).edges) }

// Says where the dots on the line went, as in "1 cat goes to ruby and 2 dogs go to sapphire".
pub fn dealing(split: Split) -> Text? {
  var phrases = List<Text>()
  for kind in Kind.all {
    for side in Side.all {
      count = tally(split.cut, split.half(side).crowd.of_kind(kind)).on_line
      if count == 0 { continue }
      who = count.with_noun("{kind.singular} goes", "{kind.plural} go")
      phrases.push("{who} to {tint_on(split, side).name}")
    }
  }

  last = try phrases.pop()
  if phrases.is_empty() { last } else { "{phrases.join(", ")} and {last}" }
}

// How uneven the dogs are when the blade has turned so far, from -1 if all are behind it to 1 if
// all are ahead.
pub fn tilt(split: Split, turn: F64) -> F64 {
  blade = blade_at(split, turn)
  if blade.heavy_side is none { return 0.0 }
  dogs = tally(blade.cut, split.piece.crowd.dogs)
  F64(dogs.ahead - dogs.behind) / F64(split.piece.crowd.dogs.size)
}
