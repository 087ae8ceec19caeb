// Where a shard or a dot is drawn, in any layout, and how a shape is fitted into a box.
import ../map/point { Point }
import ./outline { Outline }

// It's scaled and turned about the origin, and then shifted.
pub data Placement { shift: Point = Point {}, degrees: F64 = 0.0, scale: F64 = 1.0 }

pub fn Placement.apply(self, at: Point) -> Point { at.turned(@degrees) * @scale + @shift }

// Turns a shard whichever way lets it be largest in a box, but never enlarges it.
pub fn fitted(shape: Outline, center: Point, size: Point) -> Placement {
  var best = Placement { scale: 0.0 }
  for step in -29..=30 {
    degrees = F64(3 * step)
    (low, high) = bounds(shape.corners.map(corner => corner.turned(degrees)))
    scale = min(size.x / max(high.x - low.x, 1.0), size.y / max(high.y - low.y, 1.0))
    if scale > best.scale {
      best = Placement { shift: (low + high) / -2.0, degrees, scale }
    }
  }

  scale = min(best.scale, 1.0)
  Placement { shift: center + best.shift * scale, degrees: best.degrees, scale }
}

fn bounds(points: [Point]) -> (Point, Point) {
  var low = points.first() else Point {}
  var high = low
  for at in points {
    low = Point { x: min(low.x, at.x), y: min(low.y, at.y) }
    high = Point { x: max(high.x, at.x), y: max(high.y, at.y) }
  }

  (low, high)
}
