// Where the ends of the knife's line go.
import ../rules/line { End }
import ../rules/plane { Dot }
import ./point { Point }

// The center of the nearest dot within reach, or else the nearest whole coordinates.
pub fn end_at(spot: Point, dots: [Dot], reach: F64) -> End {
  near = dots.map(of_dot).filter(end => distance(end, spot) <= reach)
  (x, y) = spot.coordinates()
  near.min_by(end => distance(end, spot)) else End { x, y }
}

// A short step would snap straight back to the dot that it leaves, so it's repeated until it's
// clear.
pub fn nudged(end: End, step: Point, dots: [Dot], reach: F64) -> End {
  var moved = step
  loop {
    next = end_at(point.of_end(end) + moved, dots, reach)
    if next != end or moved.length() > reach { return next }
    moved += step
  }
}

// The dot that comes after or before an end, going from left to right and round again.
pub fn next_dot(end: End, dots: [Dot], is_forward: Bool) -> End? {
  stops = dots.map(of_dot).sorted_by(stop => (stop.x, stop.y))
  if is_forward {
    stops.first_where(stop => (stop.x, stop.y) > (end.x, end.y)) else stops.first()
  } else {
    stops.last_where(stop => (stop.x, stop.y) < (end.x, end.y)) else stops.last()
  }
}

pub fn distance(end: End, spot: Point) -> F64 { (point.of_end(end) - spot).length() }

fn of_dot(dot: Dot) -> End { End { x: dot.x, y: dot.y } }

test "an end snaps to the nearest dot within reach, and otherwise stays whole and on the map" {
  dots = [Dot { id: 0, x: 0, y: 0 }, Dot { id: 1, x: 30, y: 0 }]
  expect end_at(Point { x: 16.0 }, dots, 22.0) == End { x: 30, y: 0 }
  expect end_at(Point { x: -22.0 }, dots, 22.0) == End { x: 0, y: 0 }
  expect end_at(Point { x: -22.6, y: 0.4 }, dots, 22.0) == End { x: -23, y: 0 }
  expect end_at(Point { x: 900.0, y: -480.0 }, dots, 22.0) == End { x: 500, y: -480 }
}
