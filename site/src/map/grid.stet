// The squared paper, and how its crossings are shared out among the dots.
import ../rules/plane { Coordinate, Dot }
import ./town

// How far apart the lines are. Two of them pass through the center.
pub const gap = 40

data Crossing { x: Coordinate, y: Coordinate }

const crossings = crossings_on_map()

pub fn is_on_crossing(dot: Dot) -> Bool { dot.x % gap == 0 and dot.y % gap == 0 }

// Dots can be closer than crossings are, so several may want the same one. Each time round, the dot
// that's nearest to a free crossing takes it, and any others that wanted it look again.
pub fn snapped(dots: [Dot]) -> List<Dot> {
  require dots.size <= 2 * town.most_of_a_kind

  var free = crossings
  var wanted = dots.map(dot => nearest(dot, free))
  var waiting = List.filled_by(dots.size, i => i)
  while waiting.min_by(i => squared_distance(dots[i], wanted[i])) is some(first) {
    taken = wanted[first]
    waiting.retain(i => i != first)
    free.retain(crossing => crossing != taken)
    for i in waiting {
      if wanted[i] == taken { wanted[i] = nearest(dots[i], free) }
    }
  }

  List.filled_by(dots.size, i => Dot { id: dots[i].id, x: wanted[i].x, y: wanted[i].y })
}

fn nearest(dot: Dot, free: [Crossing]) -> Crossing {
  free.min_by(at => (squared_distance(dot, at), at.x * at.x + at.y * at.y))
    else panic("there are more crossings than dots")
}

fn squared_distance(dot: Dot, at: Crossing) -> Int {
  (dot.x - at.x) * (dot.x - at.x) + (dot.y - at.y) * (dot.y - at.y)
}

// They're in reading order, which settles a tie that the center doesn't.
fn crossings_on_map() -> List<Crossing> {
  var found = List<Crossing>()
  most = town.radius / gap
  for row in -most..=most {
    for column in -most..=most {
      (x, y) = (gap * column, gap * row)
      if town.is_on_map(Dot { id: 0, x, y }) { found.push(Crossing { x, y }) }
    }
  }

  found
}
