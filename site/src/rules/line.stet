// A line that someone has drawn through two ends, and the lines that they've kept as cuts.
import ./plane { Coordinate, Crowd, Cut, Direction, Dot, Side }

pub data End { x: Coordinate, y: Coordinate }
pub data Line { from: End, to: End } where from != to

// Looking from the first end to the second, the left is behind the cut and the right is ahead.
pub fn Line.cut(self) -> Cut {
  claim never panics
  claim every dot: Dot { result.side_of(dot) == side_seen(self, dot) }

  facing = Direction { x: @from.y - @to.y, y: @to.x - @from.x }
  Cut { facing, level: 2 * (facing.x * @from.x + facing.y * @from.y) }
}

pub fn Line.is_fair(self, crowd: Crowd) -> Bool {
  claim result == (leaves_no_majority(self, crowd.cats) and leaves_no_majority(self, crowd.dogs))

  proof halves_as_seen(self, @cut(), crowd.cats)

  // The same goes for the dogs.
  proof halves_as_seen(self, @cut(), crowd.dogs)
  @cut().halves_both(crowd)
}

proof fn halves_as_seen(line: Line, cut: Cut, dots: [Dot]) {
  require every dot: Dot { cut.side_of(dot) == side_seen(line, dot) }
  claim cut.halves(dots) == leaves_no_majority(line, dots)

  prove dots.count(dot => cut.facing.height(dot) < cut.level)
    == dots.count(dot => side_seen(line, dot) == :behind)
  prove dots.count(dot => cut.facing.height(dot) > cut.level)
    == dots.count(dot => side_seen(line, dot) == :ahead)
}

// How many dots one side has beyond half of them.
pub fn Line.too_many(self, dots: [Dot], side: Side) -> Int {
  spec there = dots.count(dot => side_seen(self, dot) == side)
  claim result >= 0 and 2 * (there - result) <= dots.size
  claim result == 0 or 2 * (there - result + 1) > dots.size

  cut = @cut()
  max(0, dots.count(dot => cut.side_of(dot) == side) - dots.size / 2)
}

// These two say what's fair from the ends alone, and know nothing of cuts or heights.
pub spec fn leaves_no_majority(line: Line, dots: [Dot]) -> Bool {
  every side: Side {
    2 * dots.count(dot => side_seen(line, dot) == side) <= dots.size
  }
}

// Since y points down, a dot is on the right if the way to it bends clockwise from the line.
pub spec fn side_seen(line: Line, dot: Dot) -> Side? {
  (from, to) = (line.from, line.to)
  bend = (to.x - from.x) * (dot.y - from.y) - (to.y - from.y) * (dot.x - from.x)
  if bend < 0 { :behind } else if bend > 0 { :ahead } else { none }
}

// The cuts of a window are numbered round by round: 1, then 2 and 3, then 4 to 7, and so on. A
// round's pieces always come in the same order of tints, so a slot stands for a round and a tint.
pub type Slot = Int where 1 <= it <= 31

pub type Kept = Map<Slot, Line>
