// How the blade moves on the screen. It retraces the tries that the search really made, slowly
// enough to watch. A `turn` is in degrees, clockwise from the first try.
import ../rules/blade { Blade, hold }
import ../rules/plane { Direction }
import ../rules/shard { Split }

const pause_seconds = 0.5
const degrees_a_second = 55.0
const swing_seconds = 0.2
const settle_seconds = 0.45

// Closing in can take hundreds of tries, most of which are too small to see.
const least_swing_degrees = 0.3
const most_swings = 4

data Leg { to: F64, seconds: F64 }

pub type Swing { legs: List<Leg> }

pub fn Swing.new(split: Split) -> Swing {
  turns = split.tries.map(facing => turn_to(split, facing))
  var swept = 1
  while swept < turns.size and turns[swept] > turns[swept - 1] { swept += 1 }

  var at = turns[swept - 1]
  var legs: List<Leg> = [
    Leg { to: 0.0, seconds: pause_seconds },
    Leg { to: at, seconds: at / degrees_a_second },
  ]
  for turn in turns[swept..].first_items(most_swings) {
    if (turn - at).abs() < least_swing_degrees { break }
    legs.push(Leg { to: turn, seconds: swing_seconds })
    at = turn
  }

  legs.push(Leg { to: turn_to(split, split.cut.facing), seconds: settle_seconds })
  Swing { legs }
}

// This is none once the blade has come to rest on its cut.
pub fn Swing.turn_at(self, seconds: F64) -> F64? {
  var from = 0.0, left = seconds
  for leg in @legs {
    if left < leg.seconds { return from + (leg.to - from) * left / leg.seconds }
    left -= leg.seconds
    from = leg.to
  }

  none
}

// The search covers half a turn, and settling may go a little past either end.
pub fn turn_to(split: Split, facing: Direction) -> F64 {
  (facing.degrees() - split.tries[0].degrees() + 90.0).floor_mod(360.0) - 90.0
}

// The turn at the chart's left end. Its half turn is the search's, moved if need be to hold the
// cut.
pub fn chart_start(split: Split) -> F64 {
  found = turn_to(split, split.cut.facing)
  found - found.clamp(0.0, 180.0)
}

pub fn blade_at(split: Split, turn: F64) -> Blade {
  hold(split.piece.crowd, Direction.from_degrees(split.tries[0].degrees() + turn))
}
