// Where a shard is put when the window comes apart.
import ../map/point { Point }
import ../rules/shard { Edge }
import ./outline { Outline, within }

// It's scaled and turned about the origin, and then shifted.
pub data Placement { shift: Point = Point {}, degrees: F64 = 0.0, scale: F64 = 1.0 }

pub fn Placement.apply(self, at: Point) -> Point { at.turned(@degrees) * @scale + @shift }

const spread = 1.1
const shrink = 0.84
const first_gap = 20.0

// The window grows a little, and each shard shrinks toward its own center. A convex shape that does
// so stays inside where it was, so the shards can't run into each other.
//
// That alone wouldn't part two hairlines, so each also steps back from its cuts. Each step is half
// the one before, so the later ones can't undo it.
pub fn drifted(edges: [Edge]) -> Placement {
  var shift = within(edges).center() * (spread - shrink), gap = first_gap
  for edge in edges {
    shift += point.polar(gap, edge.inward_degrees())
    gap /= 2.0
  }

  Placement { shift, scale: shrink }
}

// Turns a shard whichever way lets it be largest in a box, but never enlarges it.
pub fn fitted(shape: Outline, center: Point, size: Point) -> Placement {
  var best = Placement { scale: 0.0 }
  for step in -29..=30 {
    degrees = F64(3 * step)
    (low, high) = bounds(shape.corners.map(corner => corner.turned(degrees)))
    scale = min(size.x / max(high.x - low.x, 1.0), size.y / max(high.y - low.y, 1.0))
    if scale > best.scale {
      best = Placement { shift: (low + high) / -2.0, degrees, scale }
    }
  }

  scale = min(best.scale, 1.0)
  Placement { shift: center + best.shift * scale, degrees: best.degrees, scale }
}

fn bounds(points: [Point]) -> (Point, Point) {
  var low = points.first() else Point {}
  var high = low
  for at in points {
    low = Point { x: min(low.x, at.x), y: min(low.y, at.y) }
    high = Point { x: max(high.x, at.x), y: max(high.y, at.y) }
  }

  (low, high)
}
