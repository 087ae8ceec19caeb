// The dots that someone has put on the round map. They keep a little apart, so none hides another.
// The cuts that they've kept are part of the map too.
import math
import ../rules/line { Kept, Line, Slot }
import ../rules/plane { Crowd, Dot, Kind }
import ./grid
import ./point { Point }

// How far from the middle a dot can be.
pub const radius = 425
pub const spacing = 25
pub const most_of_a_kind = 128

pub type Town { pub readonly crowd: Crowd, pub readonly kept: Kept, next_id: Int }
  claim @crowd.cats.size <= most_of_a_kind and @crowd.dogs.size <= most_of_a_kind
  claim every dot in @crowd.cats + @crowd.dogs { is_on_map(dot) and dot.id < @next_id }
  claim are_apart(@crowd.cats + @crowd.dogs)

// No dot hides another, or has its id.
spec fn are_apart(dots: [Dot]) -> Bool {
  every i, a in dots {
    every j, b in dots { i == j or (a.id != b.id and is_clear_of(a, b)) }
  }
}

pub fn Town.new() -> Town { Town { crowd: Crowd {}, kept: Map(), next_id: 0 } }

pub fn Town.dots(self) -> List<Dot> { @crowd.cats + @crowd.dogs }

pub fn Town.kind_of(self, id: Int) -> Kind {
  if @crowd.cats.any(dot => dot.id == id) { :cat } else { :dog }
}

pub fn Town.is_full_of(self, kind: Kind) -> Bool { @crowd.of_kind(kind).size >= most_of_a_kind }

pub fn Town.nearest(self, spot: Point, within: F64) -> Dot? {
  dots = @dots().filter(dot => distance(dot, spot) <= within)
  dots.min_by(dot => distance(dot, spot))
}

// Puts a dot as near to the spot as there's room, and gives its id. That's none if it won't fit.
pub fn Town.add(edit self, kind: Kind, spot: Point) -> ignorable Int? {
  claim if result is none { identical(self, old self) }
  claim identical(@kept, old @kept)
  claim every other: Kind {
    if result is some(id) and other == kind {
      gains_one(old @crowd.of_kind(other), @crowd.of_kind(other), id)
    } else {
      @crowd.of_kind(other) == old @crowd.of_kind(other)
    }
  }

  if @is_full_of(kind) { return none }
  dot = try place(@next_id, spot, @dots())
  match kind {
    :cat => @crowd.cats.push(dot)
    :dog => @crowd.dogs.push(dot)
  }

  @next_id += 1
  dot.id
}

pub fn Town.move(edit self, id: Int, spot: Point) {
  claim only_moves(id, old @crowd.cats, @crowd.cats)
    and only_moves(id, old @crowd.dogs, @crowd.dogs)
  claim identical(@kept, old @kept)

  moved = place(id, spot, @dots().filter(dot => dot.id != id)) else return
  for edit dot in @crowd.cats {
    if dot.id == id { dot = moved }
  }

  for edit dot in @crowd.dogs {
    if dot.id == id { dot = moved }
  }
}

pub fn Town.remove(edit self, id: Int) {
  claim @crowd.cats == (old @crowd.cats).filter(dot => dot.id != id)
  claim @crowd.dogs == (old @crowd.dogs).filter(dot => dot.id != id)
  claim identical(@kept, old @kept)

  @crowd.cats.retain(dot => dot.id != id)
  @crowd.dogs.retain(dot => dot.id != id)
}

// This is true of an empty map too.
pub fn Town.is_snapped(self) -> Bool {
  claim result == every dot in @dots() { dot.x % 40 == 0 and dot.y % 40 == 0 }

  @dots().all(grid.is_on_crossing)
}

pub fn Town.snap(edit self) {
  claim never panics
  claim terminates
  claim @is_snapped() and grid.is_snap_of(old @dots(), @dots())
  claim @crowd.cats.size == old @crowd.cats.size and identical(@kept, old @kept)

  // No dot is pushed off a crossing, so a snap does nothing exactly when its button is disabled.
  claim every i, dot in old @dots() {
    if grid.is_on_crossing(dot) { @dots()[i] == dot }
  }

  claim (@crowd == old @crowd) == old @is_snapped()

  moved = grid.snapped(@dots())
  proof a_snap_does_no_harm(@dots(), moved)
  @crowd = Crowd { cats: moved[..@crowd.cats.size], dogs: moved[@crowd.cats.size..] }
}

pub fn Town.keep(edit self, slot: Slot, line: Line) {
  claim @crowd == old @crowd and @kept.get(slot) == line
  claim every other: Slot { other == slot or @kept.get(other) == (old @kept).get(other) }

  @kept[slot] = line
}

pub fn Town.forget(edit self, slot: Slot) {
  claim @crowd == old @crowd and not @kept.has(slot)
  claim every other: Slot { other == slot or @kept.get(other) == (old @kept).get(other) }

  _ = @kept.swap_remove(slot)
}

spec fn gains_one(before: [Dot], after: [Dot], id: Int) -> Bool {
  after.size == before.size + 1 and after[..before.size] == before and after[before.size].id == id
}

spec fn only_moves(id: Int, before: [Dot], after: [Dot]) -> Bool {
  after.size == before.size and every i, dot in before {
    if dot.id == id { after[i].id == id } else { after[i] == dot }
  }
}

proof fn a_snap_does_no_harm(before: [Dot], after: [Dot]) {
  require are_apart(before) and grid.is_snap_of(before, after)
  require every dot in before { is_on_map(dot) }
  claim are_apart(after)
  claim every i, dot in before {
    if grid.is_on_crossing(dot) { after[i] == dot }
  }

  prove every i, a in after {
    every j, b in after { i == j or is_clear_of(a, b) }
  } by {
    crossings_are_clear(a, b)
  }

  prove every i, dot in before {
    if grid.is_on_crossing(dot) { after[i] == dot }
  } by {
    if grid.is_on_crossing(dot) { a_dot_keeps_its_crossing(before, after, i) }
  }
}

proof fn crossings_are_clear(a: Dot, b: Dot) {
  require grid.is_on_crossing(a) and grid.is_on_crossing(b)
  claim (a.x == b.x and a.y == b.y) or is_clear_of(a, b)
}

// Only a dot in the very same place could be as near to it.
proof fn a_dot_keeps_its_crossing(before: [Dot], after: [Dot], i: Int) {
  require are_apart(before) and grid.is_snap_of(before, after)
  require 0 <= i < before.size and is_on_map(before[i]) and grid.is_on_crossing(before[i])
  claim after[i] == before[i]

  spec own = grid.crossing_of(before[i])
  prove not grid.prefers(before[i], own, grid.crossing_of(after[i]))
}

// Looks for room in wider and wider rings round the spot.
fn place(id: Int, wanted: Point, others: [Dot]) -> Dot? {
  claim if result is some(dot) { dot.id == id and has_room(dot, others) }

  center = wanted.limited_to(F64(radius))
  var reach = 0.0
  while reach < 2.0 * F64(radius) {
    step = min(1.0 + reach / 8.0, F64(spacing) / 2.0)
    stops = (math.tau * reach / step).ceil().to_int_clamped(1, 1000)
    for stop in 0..stops {
      dot = dot_at(id, center + point.polar(reach, 360.0 * F64(stop) / F64(stops)))
      if has_room(dot, others) { return dot }
    }

    reach += step
  }

  none
}

fn dot_at(id: Int, spot: Point) -> Dot {
  (x, y) = spot.coordinates()
  Dot { id, x, y }
}

fn has_room(dot: Dot, others: [Dot]) -> Bool {
  is_on_map(dot) and others.all(other => is_clear_of(dot, other))
}

pub fn is_on_map(dot: Dot) -> Bool { dot.x * dot.x + dot.y * dot.y <= radius * radius }

fn is_clear_of(a: Dot, b: Dot) -> Bool {
  (a.x - b.x) * (a.x - b.x) + (a.y - b.y) * (a.y - b.y) >= spacing * spacing
}

fn distance(dot: Dot, spot: Point) -> F64 { (point.of_dot(dot) - spot).length() }
