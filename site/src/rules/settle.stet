// The first cut that the search meets often grazes a dot. Here it's eased toward the angle that
// leaves the most room, which is easier to read, and glides when a dot is dragged. The angles are
// only proposals, and one is taken only if the blade halves both kinds there.
import ./blade { hold }
import ./plane { Crowd, Cut, Direction }

const first_step_degrees = 16.0
const last_step_degrees = 0.02
const most_moves = 24

pub fn settle(crowd: Crowd, found: Cut) -> Cut {
  proved require found.halves_both(crowd)
  claim result.halves_both(crowd)

  var best = found, step = first_step_degrees
  for _ in 0..most_moves {
    if step < last_step_degrees { break }
    if roomier(crowd, best, step) is some(cut) {
      best = cut
    } else if roomier(crowd, best, -step) is some(cut) {
      best = cut
    } else {
      step /= 2.0
    }
  }

  best
}

fn roomier(crowd: Crowd, cut: Cut, turn: F64) -> Cut? {
  claim if result is some(turned) { turned.halves_both(crowd) }

  blade = hold(crowd, Direction.from_degrees(cut.facing.degrees() + turn))
  if blade.heavy_side is not none { return none }
  if room(crowd, blade.cut).beats(room(crowd, cut)) { blade.cut } else { none }
}

// `gap` is the distance to the nearest dot that isn't on the line.
data Room { dots_on_line: Int, gap: F64 }

fn room(crowd: Crowd, cut: Cut) -> Room {
  var on_line = 0, gap = F64.infinity()
  for dot in crowd.cats + crowd.dogs {
    if cut.side_of(dot) is none { on_line += 1 } else { gap = min(gap, cut.distance_to(dot)) }
  }

  Room { dots_on_line: on_line, gap }
}

fn Room.beats(self, other: Room) -> Bool {
  if @dots_on_line == other.dots_on_line { return @gap > other.gap }
  @dots_on_line < other.dots_on_line
}
