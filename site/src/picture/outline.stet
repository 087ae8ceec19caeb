// The shapes of the shards. These only decide what's drawn, and never which shard has a dot.
import ../map/point { Point }
import ../rules/plane { Cut }
import ../rules/shard { Edge }

pub const window_radius = 445.0

// Corners this near to a cut count as on it. A cut can run along a piece's own edge, and one half
// is then a hairline, which still has dots and has to be drawn.
const tolerance = 0.000_001

// A convex polygon, with its corners in clockwise order.
pub data Outline { corners: List<Point> }

// The two ends of a cut, where it crosses a shape.
pub data Chord { from: Point, to: Point }

// With an inset, it's just the part that's so far from every side, which may have no corners.
pub fn within(edges: [Edge], inset: F64 = 0.0) -> Outline {
  radius = window_radius - inset
  var shape = Outline { corners: List.filled_by(90, i => point.polar(radius, F64(4 * i))) }
  for edge in edges { shape = shape.clipped(edge, inset: inset) }
  shape
}

pub fn Outline.clipped(self, edge: Edge, inset: F64 = 0.0) -> Outline {
  sign = if edge.side == :ahead { 1.0 } else { -1.0 }
  var kept = List<Point>()
  for (from, to) in @sides() {
    (here, there) = (sign * offset(edge.cut, from) - inset, sign * offset(edge.cut, to) - inset)
    if here >= -tolerance { kept.push(from) }
    if min(here, there) < -tolerance and max(here, there) > tolerance {
      kept.push(from + (to - from) * (here / (here - there)))
    }
  }

  Outline { corners: kept }
}

pub fn Outline.chord(self, cut: Cut) -> Chord? {
  on_cut = @clipped(Edge { cut, side: :ahead }).clipped(Edge { cut, side: :behind }).corners
  from = try on_cut.min_by(corner => along(cut, corner))
  to = try on_cut.max_by(corner => along(cut, corner))
  Chord { from, to }
}

pub fn Outline.area(self) -> F64 { @sides().sum(((from, to)) => cross(from, to)) / 2.0 }

// The point that it would balance on.
pub fn Outline.center(self) -> Point {
  var total = Point {}
  if @area() < 0.01 {
    for corner in @corners { total += corner / F64(@corners.size) }
    return total
  }

  for (from, to) in @sides() { total += (from + to) * cross(from, to) }
  total / (6.0 * @area())
}

// Points all over it, on rays from its sides to its center.
pub fn Outline.spots(self) -> List<Point> {
  center = @center()
  var spots = List<Point>()
  for (from, to) in @sides() {
    for ray in 0..6 {
      start = from + (to - from) * (F64(ray) / 6.0)
      for step in 0..4 { spots.push(start + (center - start) * (F64(step) / 4.0)) }
    }
  }

  spots
}

// These two give an SVG shape's `points`.
pub fn Outline.points(self) -> Text { @corners.map(written).join(" ") }
pub fn Chord.points(self) -> Text { "{written(@from)} {written(@to)}" }

fn written(at: Point) -> Text { "{at.x.to_fixed(1)},{at.y.to_fixed(1)}" }

fn Outline.sides(self) -> List<(Point, Point)> {
  List.filled_by(@corners.size, i => (@corners[i], @corners[(i + 1) % @corners.size]))
}

// How far ahead of a cut a point is.
fn offset(cut: Cut, at: Point) -> F64 {
  (F64(cut.facing.x) * at.x + F64(cut.facing.y) * at.y - F64(cut.level) / 2.0) / cut.facing.length()
}

fn along(cut: Cut, at: Point) -> F64 { F64(cut.facing.x) * at.y - F64(cut.facing.y) * at.x }

fn cross(a: Point, b: Point) -> F64 { a.x * b.y - a.y * b.x }
