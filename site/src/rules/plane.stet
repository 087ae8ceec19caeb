// Dots and straight cuts. Everything here is a whole number, so "on the line" means exactly on it.

pub type Coordinate = Int where -500 <= it <= 500

// The origin is the middle of the map, and y points down.
pub data Dot { key id: Int, x: Coordinate, y: Coordinate }

pub table Kind | singular: Str | plural: Str {
  cat          | "cat"         | "cats"
  dog          | "dog"         | "dogs"
}

// The dots on the map, or on one piece of it.
pub data Crowd { cats: List<Dot> = [], dogs: List<Dot> = [] }

pub fn Crowd.of_kind(self, kind: Kind) -> [Dot] {
  match kind {
    :cat => @cats
    :dog => @dogs
  }
}

pub fn Crowd.size(self) -> Int {
  claim result == Kind.all.sum(kind => @of_kind(kind).size)

  @cats.size + @dogs.size
}

// This is wide enough for every direction that the search can reach, as theorem.stet proves.
pub type Component = Int where -32_768 <= it <= 32_768

// The way that a cut faces, which is square to the line itself. Its length doesn't matter.
pub data Direction { x: Component, y: Component } where x != 0 or y != 0

// The angle clockwise from the east.
pub fn Direction.degrees(self) -> F64 { F64(@y).atan2(F64(@x)).to_degrees() }

pub fn Direction.from_degrees(degrees: F64) -> Direction {
  x = (4096.0 * degrees.to_radians().cos()).round().to_int_clamped(-4096, 4096)
  y = (4096.0 * degrees.to_radians().sin()).round().to_int_clamped(-4096, 4096)

  // Both are zero only if the angle isn't a number.
  if x == 0 and y == 0 { Direction { x: 1, y: 0 } } else { Direction { x, y } }
}

pub fn Direction.length(self) -> F64 { F64(@x * @x + @y * @y).sqrt() }

// How far along a direction a dot is. It's doubled, so that a cut fits halfway between any two.
pub type Height = Int where -100_000_000 <= it <= 100_000_000

pub fn Direction.height(self, dot: Dot) -> Height { 2 * (@x * dot.x + @y * dot.y) }

// The straight line through all the points that have one height.
pub data Cut { facing: Direction, level: Height }

pub type Side = behind | ahead

pub fn Side.other(self) -> Side {
  if self == :behind { :ahead } else { :behind }
}

// The side that a dot is strictly on, or none if it's on the line.
pub fn Cut.side_of(self, dot: Dot) -> Side? {
  height = @facing.height(dot)
  if height < @level { :behind } else if height > @level { :ahead } else { none }
}

pub fn Cut.distance_to(self, dot: Dot) -> F64 {
  F64((@facing.height(dot) - @level).abs()) / (2.0 * @facing.length())
}

// The brief's first rule, for one kind: at most half are strictly on each side.
pub fn Cut.halves(self, dots: [Dot]) -> Bool {
  2 * dots.count(dot => @facing.height(dot) < @level) <= dots.size
    and 2 * dots.count(dot => @facing.height(dot) > @level) <= dots.size
}

pub fn Cut.halves_both(self, crowd: Crowd) -> Bool {
  claim result == every kind: Kind { @halves(crowd.of_kind(kind)) }

  @halves(crowd.cats) and @halves(crowd.dogs)
}

// The code and the other claims all take `side_of` and `halves` on trust. If every dot had the same
// height, say, any cut would halve any crowd. So these say what the two mean, without any heights.

// The dots on a cut are in one straight row.
pub proof fn a_cut_is_straight(cut: Cut, a: Dot, b: Dot, c: Dot) {
  require cut.side_of(a) is none and cut.side_of(b) is none and cut.side_of(c) is none
  claim turn(a, b, c) == 0
}

// Looking along a cut from one dot on it to another, one side is the left and the other the right.
pub proof fn a_cut_has_two_sides(cut: Cut, a: Dot, b: Dot, c: Dot, d: Dot) {
  require cut.side_of(a) is none and cut.side_of(b) is none and (a.x != b.x or a.y != b.y)
  claim (cut.side_of(c) == cut.side_of(d)) == (sign(turn(a, b, c)) == sign(turn(a, b, d)))
}

pub proof fn halving_leaves_no_majority(cut: Cut, dots: [Dot]) {
  claim cut.halves(dots)
    == every side: Side { dots.count(dot => cut.side_of(dot) == side) <= dots.size / 2 }
}

// This is positive if the way from a to c through b bends clockwise, and zero if it's straight.
spec fn turn(a: Dot, b: Dot, c: Dot) -> Int {
  (b.x - a.x) * (c.y - a.y) - (b.y - a.y) * (c.x - a.x)
}

spec fn sign(number: Int) -> Int { Int(number > 0) - Int(number < 0) }
