// Crowds for the tests of the rules, and a count of a cut's sides that shares no code with them.
import ./line { End, Line }
import ./plane { Crowd, Cut, Dot }
import ./shard { Split, whole }

pub fn crowd_at(cats: [(Int, Int)], dogs: [(Int, Int)]) -> Crowd {
  var crowd = Crowd {}
  for (x, y) in cats { crowd.cats.push(Dot { id: crowd.size(), x, y }) }
  for (x, y) in dogs { crowd.dogs.push(Dot { id: crowd.size(), x, y }) }
  crowd
}

// The page's first cut through those dots.
pub fn split_of(cats: [(Int, Int)], dogs: [(Int, Int)]) -> Split {
  Split(whole(crowd_at(cats, dogs)))
}

// On a grid this small, dots often share a line or a spot.
pub type Cell = Int where -2 <= it <= 2

pub fn cramped(cats: [(Cell, Cell)], dogs: [(Cell, Cell)]) -> Crowd {
  crowd_at(cats.map(((x, y)) => (Int(x), Int(y))), dogs.map(((x, y)) => (Int(x), Int(y))))
}

// How many dots are behind the cut, on it and ahead of it.
pub fn tally(cut: Cut, dots: [Dot]) -> (Int, Int, Int) {
  gaps = dots.map(dot => 2 * cut.facing.x * dot.x + 2 * cut.facing.y * dot.y - cut.level)
  (gaps.count(gap => gap < 0), gaps.count(gap => gap == 0), gaps.count(gap => gap > 0))
}

pub fn is_halved(cut: Cut, dots: [Dot]) -> Bool {
  (behind, _, ahead) = tally(cut, dots)
  max(behind, ahead) <= dots.size / 2
}

pub fn line_at(x1: Int, y1: Int, x2: Int, y2: Int) -> Line {
  Line { from: End { x: x1, y: y1 }, to: End { x: x2, y: y2 } }
}

// How many dots are to the left of a line, on it and to its right, as it's seen on the screen.
pub fn sides_of(line: Line, dots: [Dot]) -> (Int, Int, Int) {
  (across, down) = (line.to.x - line.from.x, line.to.y - line.from.y)
  lefts = dots.map(dot => down * (dot.x - line.to.x) - across * (dot.y - line.to.y))
  (lefts.count(left => left > 0), lefts.count(left => left == 0), lefts.count(left => left < 0))
}

pub fn looks_fair(line: Line, crowd: Crowd) -> Bool {
  [crowd.cats, crowd.dogs].all(dots => {
    (left, _, right) = sides_of(line, dots)
    max(left, right) <= dots.size / 2
  })
}
