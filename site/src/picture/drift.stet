// Where each shard goes when the window comes apart. A shard slides by whole units and takes its
// dots along, so whether two dots have room is decided exactly. Then the window is scaled to fit.
import ../map/point { Point }
import ../map/town
import ../rules/shard { Edge, Shard }
import ./extent
import ./outline { within }
import ./placement { Placement }

// A place or a step, in whole units.
data WholePoint { x: Int, y: Int }

const usual_scale = 0.84

// Shards drift as if the window grew this much, and each then shrank toward its own center.
const spread = 1.1 / usual_scale

// How far a shard steps back from the first cut. Each later step is half the one before.
const first_step = 20.0 / usual_scale

// How far a rim or a drop goes from what it's drawn round.
const rim_reach = 6.0
const drop_reach = 33.0

// The shards are a whole window's, in its order. They all get the same scale.
pub fn drifted(shards: [Shard]) -> List<Placement> {
  slides = slides_of(shards, 0)
  glass = corners_of(shards, slides).map(at => reach_of(at) + rim_reach)
  drops = dots_of(shards, slides).map(at => reach_of(at.point()) + drop_reach)
  furthest = (glass + drops).max_by(reach => reach) else extent.half

  // In whole hundredths, every dot's place can be drawn with no rounding.
  scale = min(usual_scale, (100.0 * extent.half / furthest).floor() / 100.0)
  slides.map(slide => Placement { shift: slide.point() * scale, scale })
}

// These are the shards of one piece, which was cut in the given round, counting from 0. Each half
// is laid out by itself, and then the two are pushed apart until they have room.
fn slides_of(shards: [Shard], round: Int) -> List<WholePoint> {
  claim result.size == shards.size
  claim are_uncrowded(shards, result)

  if shards.size < 2 { return shards.map(part => drift_of(part.edges)) }
  (behind, ahead) = (shards[..shards.size / 2], shards[shards.size / 2..])
  (back, front) = (slides_of(behind, round + 1), slides_of(ahead, round + 1))

  // However the halves have spread, their glass stays as far apart as the last cut's two steps.
  edges = shards[0].edges
  across = point.polar(1.0, edges[round].cut.facing.degrees())
  least_gap = 2.0 * first_step / F64(1 << (edges.size - 1))
  lacking = least_gap - gap_between(corners_of(behind, back), corners_of(ahead, front), across)
  push = push_apart(dots_of(behind, back), dots_of(ahead, front), across, lacking / 2.0)
  slides = back.map(slide => slide.minus(push)) + front.map(slide => slide.plus(push))

  // The push parts dots of different halves, and takes those of the same half along together.
  prove every j, second in ahead {
    every i, first in behind {
      are_clear(
        first,
        second,
        front[j].x - back[i].x + 2 * push.x,
        front[j].y - back[i].y + 2 * push.y,
      )
    }
  } by {
    a_push_clears(first, second, back[i], front[j], push)
  }

  prove every j in 0..behind.size {
    every i in 0..j {
      are_clear(shards[i], shards[j], slides[j].x - slides[i].x, slides[j].y - slides[i].y)
    }
  }

  prove every j in behind.size..shards.size {
    every i in behind.size..j {
      are_clear(shards[i], shards[j], slides[j].x - slides[i].x, slides[j].y - slides[i].y)
    }
  }

  slides
}

// Spreading alone wouldn't part two hairlines, so a shard also steps back from each of its cuts.
fn drift_of(edges: [Edge]) -> WholePoint {
  var drift = within(edges).center() * (spread - 1.0), step = first_step
  for edge in edges {
    drift += point.polar(step, edge.inward_degrees())
    step /= 2.0
  }

  rounded(drift)
}

// The shortest step across a cut, of at least `least`, that leaves no two dots crowded once each
// half has taken it its own way.
fn push_apart(behind: [WholePoint], ahead: [WholePoint], across: Point, least: F64) -> WholePoint {
  claim every a in behind {
    every b in ahead { has_room(a.minus(result), b.plus(result)) }
  }

  var length = 0.0
  loop {
    push = rounded(across * length)
    is_roomy = behind.all(a => ahead.all(b => has_room(a.minus(push), b.plus(push))))
    if is_roomy and push.point().along(across) >= least { return push }
    length += 1.0
  }
}

fn has_room(a: WholePoint, b: WholePoint) -> Bool {
  (a.x - b.x) * (a.x - b.x) + (a.y - b.y) * (a.y - b.y) >= town.spacing * town.spacing
}

// A kept cut can miss the glass of an empty map, which leaves one half nothing to run into.
fn gap_between(behind: [Point], ahead: [Point], across: Point) -> F64 {
  last = behind.map(at => at.along(across)).max_by(height => height) else return extent.half
  first = ahead.map(at => at.along(across)).min_by(height => height) else return extent.half
  first - last
}

fn corners_of(shards: [Shard], slides: [WholePoint]) -> List<Point> {
  var corners = List<Point>()
  for i, part in shards {
    corners.append(within(part.edges).corners.map(corner => corner + slides[i].point()))
  }

  corners
}

fn dots_of(shards: [Shard], slides: [WholePoint]) -> List<WholePoint> {
  require slides.size == shards.size
  claim every i, part in shards {
    every dot in part.crowd.cats + part.crowd.dogs {
      result.has(WholePoint { x: dot.x + slides[i].x, y: dot.y + slides[i].y })
    }
  }

  var dots = List<WholePoint>()
  for i, part in shards {
    for dot in part.crowd.cats + part.crowd.dogs {
      dots.push(WholePoint { x: dot.x, y: dot.y }.plus(slides[i]))
    }
  }

  dots
}

fn reach_of(at: Point) -> F64 { max(at.x.abs(), at.y.abs()) }

fn rounded(at: Point) -> WholePoint {
  WholePoint { x: at.x.round().to_int_clamped(), y: at.y.round().to_int_clamped() }
}

fn WholePoint.plus(self, step: WholePoint) -> WholePoint {
  WholePoint { x: @x + step.x, y: @y + step.y }
}

fn WholePoint.minus(self, step: WholePoint) -> WholePoint {
  WholePoint { x: @x - step.x, y: @y - step.y }
}

fn WholePoint.point(self) -> Point { Point { x: F64(@x), y: F64(@y) } }

// Once they've slid, any two dots of different shards are at least 25 units apart. The number is
// spelled out, so that a slip in the code's constant can't change it.
spec fn are_uncrowded(shards: [Shard], slides: [WholePoint]) -> Bool {
  every j in 0..shards.size {
    every i in 0..j {
      are_clear(shards[i], shards[j], slides[j].x - slides[i].x, slides[j].y - slides[i].y)
    }
  }
}

// The second has slid this much further than the first.
spec fn are_clear(first: Shard, second: Shard, x: Int, y: Int) -> Bool {
  every a in first.crowd.cats + first.crowd.dogs {
    every b in second.crowd.cats + second.crowd.dogs {
      (b.x + x - a.x) * (b.x + x - a.x) + (b.y + y - a.y) * (b.y + y - a.y) >= 25 * 25
    }
  }
}

proof fn a_push_clears(
  first: Shard,
  second: Shard,
  back: WholePoint,
  front: WholePoint,
  push: WholePoint,
) {
  require every a in first.crowd.cats + first.crowd.dogs {
    every b in second.crowd.cats + second.crowd.dogs {
      x = (a.x + back.x - push.x) - (b.x + front.x + push.x)
      y = (a.y + back.y - push.y) - (b.y + front.y + push.y)
      x * x + y * y >= 25 * 25
    }
  }

  claim are_clear(first, second, front.x - back.x + 2 * push.x, front.y - back.y + 2 * push.y)
}
