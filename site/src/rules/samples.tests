// Crowds for the tests of the rules, and a count of a cut's sides that shares no code with them.
import ./plane { Crowd, Cut, Dot }

pub fn crowd_at(cats: [(Int, Int)], dogs: [(Int, Int)]) -> Crowd {
  var crowd = Crowd {}
  for (x, y) in cats { crowd.cats.push(Dot { id: crowd.size(), x, y }) }
  for (x, y) in dogs { crowd.dogs.push(Dot { id: crowd.size(), x, y }) }
  crowd
}

// On a grid this small, dots often share a line or a spot.
pub type Cell = Int where -2 <= it <= 2

pub fn cramped(cats: [(Cell, Cell)], dogs: [(Cell, Cell)]) -> Crowd {
  crowd_at(cats.map(((x, y)) => (Int(x), Int(y))), dogs.map(((x, y)) => (Int(x), Int(y))))
}

// How many dots are behind the cut, on it and ahead of it.
pub fn tally(cut: Cut, dots: [Dot]) -> (Int, Int, Int) {
  gaps = dots.map(dot => 2 * cut.facing.x * dot.x + 2 * cut.facing.y * dot.y - cut.level)
  (gaps.count(gap => gap < 0), gaps.count(gap => gap == 0), gaps.count(gap => gap > 0))
}

pub fn is_halved(cut: Cut, dots: [Dot]) -> Bool {
  (behind, _, ahead) = tally(cut, dots)
  max(behind, ahead) <= dots.size / 2
}
