// The dots that someone has put on the round map. They keep a little apart, so none hides another.
import math
import ../rules/plane { Crowd, Dot, Kind }
import ./point { Point }

// How far from the middle a dot can be.
pub const radius = 425.0
pub const spacing = 25.0
pub const most_of_a_kind = 128

pub type Town { pub readonly crowd: Crowd, next_id: Int }

pub fn Town.new() -> Town { Town { crowd: Crowd {}, next_id: 0 } }

pub fn Town.dots(self) -> List<Dot> { @crowd.cats + @crowd.dogs }

pub fn Town.find(self, id: Int) -> Dot? { @dots().first_where(dot => dot.id == id) }

pub fn Town.kind_of(self, id: Int) -> Kind {
  if @crowd.cats.any(dot => dot.id == id) { :cat } else { :dog }
}

pub fn Town.is_full_of(self, kind: Kind) -> Bool { @crowd.of_kind(kind).size >= most_of_a_kind }

pub fn Town.nearest(self, spot: Point, within: F64) -> Dot? {
  dots = @dots().filter(dot => distance(dot, spot) <= within)
  dots.min_by(dot => distance(dot, spot))
}

// Puts a dot as near to the spot as there's room, and gives its id. That's none if it won't fit.
pub fn Town.add(edit self, kind: Kind, spot: Point) -> ignorable Int? {
  if @is_full_of(kind) { return none }
  dot = try place(@next_id, spot, @dots())
  match kind {
    :cat => @crowd.cats.push(dot)
    :dog => @crowd.dogs.push(dot)
  }

  @next_id += 1
  dot.id
}

pub fn Town.move(edit self, id: Int, spot: Point) {
  moved = place(id, spot, @dots().filter(dot => dot.id != id)) else return
  for edit dot in @crowd.cats {
    if dot.id == id { dot = moved }
  }

  for edit dot in @crowd.dogs {
    if dot.id == id { dot = moved }
  }
}

pub fn Town.remove(edit self, id: Int) {
  @crowd.cats.retain(dot => dot.id != id)
  @crowd.dogs.retain(dot => dot.id != id)
}

// Looks for room in wider and wider rings round the spot.
fn place(id: Int, wanted: Point, others: [Dot]) -> Dot? {
  center = wanted.limited_to(radius)
  var reach = 0.0
  while reach < 2.0 * radius {
    step = min(1.0 + reach / 8.0, spacing / 2.0)
    stops = (math.tau * reach / step).ceil().to_int_clamped(1, 1000)
    for stop in 0..stops {
      dot = dot_at(id, center + point.polar(reach, 360.0 * F64(stop) / F64(stops)))
      if has_room(point.of_dot(dot), others) { return dot }
    }

    reach += step
  }

  none
}

fn dot_at(id: Int, spot: Point) -> Dot {
  Dot {
    id,
    x: spot.x.round().to_int_clamped(-500, 500),
    y: spot.y.round().to_int_clamped(-500, 500),
  }
}

fn has_room(spot: Point, others: [Dot]) -> Bool {
  spot.length() <= radius and others.all(dot => distance(dot, spot) >= spacing)
}

fn distance(dot: Dot, spot: Point) -> F64 { (point.of_dot(dot) - spot).length() }
