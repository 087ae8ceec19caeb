// Checks the brief's rules on a picture, as someone would who could only see it. It shares no code
// with the rules or the drawing.
import ../map/point { Point }

// Corners are drawn to a tenth of a unit, and a few of those errors can add up.
pub const blur = 0.25

pub data SeenDrop { degrees: F64, color: Text, is_exact: Bool }
pub data SeenDot { at: Point, is_cat: Bool, drops: List<SeenDrop> }
pub data SeenPane { corners: List<Point>, color: Text }

// Panes 2n and 2n + 1 are the two halves of a cut, and so on for each round before.
pub data Picture { dots: List<SeenDot>, panes: List<SeenPane> }

pub fn SeenPane.area(self) -> F64 {
  @sides().sum(((from, to)) => from.x * to.y - from.y * to.x) / 2.0
}

// The narrowest strip that it fits in.
pub fn SeenPane.width(self) -> F64 {
  var widths = List<F64>()
  for (from, to) in @sides() {
    heights =
      @corners.map(corner => corner.turned(-(to.y - from.y).atan2(to.x - from.x).to_degrees()).y)
    widths.push((heights.max_by(it => it) else 0.0) - (heights.min_by(it => it) else 0.0))
  }

  widths.min_by(it => it) else 0.0
}

fn SeenPane.sides(self) -> List<(Point, Point)> {
  List.filled_by(@corners.size, i => (@corners[i], @corners[(i + 1) % @corners.size]))
}

// A hairline has no inside, and only touches what's on its sides.
pub fn SeenPane.touches(self, at: Point) -> Bool {
  var is_inside = false
  for (from, to) in @sides() {
    side = to - from
    along = (dot_product(at - from, side) / max(dot_product(side, side), 0.001)).clamp(0.0, 1.0)
    if (from + side * along - at).length() <= blur { return true }

    // A ray from inside crosses the sides an odd number of times.
    if (from.y > at.y) != (to.y > at.y) and at.x < from.x + side.x * (at.y - from.y) / side.y {
      is_inside = not is_inside
    }
  }

  is_inside
}

fn dot_product(a: Point, b: Point) -> F64 { a.x * b.x + a.y * b.y }

// How far ahead of a dot each of a pane's corners is, in the way that a drop points.
fn leads(dot: SeenDot, drop: SeenDrop, pane: SeenPane) -> List<F64> {
  pane.corners.map(corner => dot_product(corner - dot.at, point.polar(1.0, drop.degrees)))
}

// A drop's angle is rounded too, which comes to almost a unit across the whole window.
fn points_into(dot: SeenDot, drop: SeenDrop, pane: SeenPane) -> Bool {
  drop.color == pane.color
    and leads(dot, drop, pane).all(lead => lead > if drop.is_exact { -1.0 } else { -4.5 })
}

fn points_away(dot: SeenDot, drop: SeenDrop, pane: SeenPane) -> Bool {
  leads(dot, drop, pane).all(lead => lead < 1.0)
}

// The pane that's seen to have each dot. If a dot touches several, its drops have to settle it.
pub fn Picture.owners(self) -> List<Int> {
  var owners = List<Int>()
  for dot in @dots {
    touched = List.filled_by(@panes.size, i => i).filter(i => @panes[i].touches(dot.at))
    fitting = touched.filter(i => dot.drops.all(drop => points_into(dot, drop, @panes[i])))
    [owner] = fitting else panic("{dot} touches panes {touched}, and its drops fit {fitting}")
    for other in touched.filter(i => i != owner) {
      expect dot.drops.any(drop => points_away(dot, drop, @panes[other]))
    }

    owners.push(owner)
  }

  owners
}

// How many cats and dogs each pane has.
pub fn Picture.shares(self, owners: [Int]) -> List<(Int, Int)> {
  var shares = List.filled(@panes.size, (0, 0))
  for i, dot in @dots {
    if dot.is_cat { shares[owners[i]].0 += 1 } else { shares[owners[i]].1 += 1 }
  }

  shares
}

// The note names each pane that leaves under 3 units of glass between its leads, and none that's
// much wider than a drop.
pub fn Picture.expect_named(self, colors: [Text]) {
  least = if @panes.size == 32 { 6.5 } else if @panes.size == 16 { 7.5 } else { 9.0 }
  named = @panes.filter(pane => colors.has(pane.color))
  expect named.map(pane => pane.color) == colors
  expect named.all(pane => pane.width() < 60.0)
  for pane in @panes { expect pane.width() > least - blur or colors.has(pane.color) }
}

// For a window that has come apart, and is drawn at `scale`. No two faces are closer than Whole
// allows at that size, no two panes meet, and no face or pane leaves the picture.
pub fn Picture.expect_roomy(self, scale: F64) {
  for i, dot in @dots {
    for other in @dots[..i] {
      expect (dot.at - other.at).length() > 25.0 * scale - 0.000_001
    }

    expect max(dot.at.x.abs(), dot.at.y.abs()) + 16.0 * scale < 500.0
  }

  for i, pane in @panes {
    expect not @panes[..i].any(other => pane.meets(other))
    expect pane.corners.all(at => max(at.x.abs(), at.y.abs()) < 500.0)
  }
}

fn SeenPane.meets(self, other: SeenPane) -> Bool {
  their_sides = other.sides()
  @corners.any(at => other.touches(at))
    or other.corners.any(at => @touches(at))
    or @sides().any(side => their_sides.any(it => straddles(side, it) and straddles(it, side)))
}

// Whether a side has an end on each side of a line.
fn straddles(side: (Point, Point), line: (Point, Point)) -> Bool {
  across = Point { x: line.0.y - line.1.y, y: line.1.x - line.0.x }
  dot_product(side.0 - line.0, across) * dot_product(side.1 - line.0, across) < -0.000_001
}

// Each pane is the whole window's, scaled and shifted but not turned, and its dots have gone with
// it.
pub fn Picture.expect_slid_from(self, whole: Picture, scale: F64) {
  owners = whole.owners()
  for i, pane in @panes {
    var shifts = List<Point>()
    expect pane.corners.size == whole.panes[i].corners.size
    for j, at in pane.corners { shifts.push(at - whole.panes[i].corners[j] * scale) }
    for j, dot in @dots {
      if owners[j] == i { shifts.push(dot.at - whole.dots[j].at * scale) }
    }

    expect shifts.all(shift => (shift - shifts[0]).length() < blur)
  }
}

// The shards are within one of each other, and so were the pieces of every round before.
pub fn expect_even(shares: [(Int, Int)]) {
  for (cats, dogs) in shares {
    expect shares.all(other => cats <= other.0 + 1 and dogs <= other.1 + 1)
    expect shares.all(other => cats + dogs <= other.0 + other.1 + 1)
  }

  if shares.size > 2 {
    expect_even(shares.chunks(2).map(pair => (pair[0].0 + pair[1].0, pair[0].1 + pair[1].1)))
  }
}
