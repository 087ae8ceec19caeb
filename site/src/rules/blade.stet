// One try of the blade. Whichever way it faces, it can slide until it halves the cats, and then the
// dogs are either halved too or mostly on one side.
import ./plane { Crowd, Cut, Direction, Dot, Height, Side }

const highest = 100_000_000

// `heavy_side` has more than half of the dogs. If there's none, the cut halves both kinds.
pub data Blade { cut: Cut, heavy_side: Side? }

pub fn hold(crowd: Crowd, facing: Direction) -> Blade {
  claim never panics
  claim result.cut.facing == facing
  claim result.cut.halves(crowd.cats)
  claim (result.heavy_side is none) == result.cut.halves(crowd.dogs)
  claim if result.heavy_side is some(side) { leans(crowd, facing, side) }

  cats = middle(crowd.cats, facing)
  dogs = middle(crowd.dogs, facing)
  shared = Span { low: max(cats.low, dogs.low), high: min(cats.high, dogs.high) }
  if shared.low <= shared.high {
    prove is_middle(crowd.cats, facing, shared.center())
      and is_middle(crowd.dogs, facing, shared.center())
    return Blade { cut: Cut { facing, level: shared.center() }, heavy_side: none }
  }

  heavy_side: Side = if cats.high < dogs.low { :ahead } else { :behind }
  prove is_middle(crowd.cats, facing, cats.center())
    and not is_middle(crowd.dogs, facing, cats.center())

  // The level that parts the two majorities is the top of the lower kind's span.
  prove if heavy_side == :ahead {
    most_above(crowd.dogs, facing, cats.high) and most_below(crowd.cats, facing, cats.high + 1)
  }

  prove if heavy_side == :behind {
    most_above(crowd.cats, facing, dogs.high) and most_below(crowd.dogs, facing, dogs.high + 1)
  }

  Blade { cut: Cut { facing, level: cats.center() }, heavy_side }
}

// No cut that faces this way can work, because the dogs are further to one side than the cats.
pub spec fn leans(crowd: Crowd, facing: Direction, side: Side) -> Bool {
  match side {
    :ahead => leads(crowd.dogs, crowd.cats, facing)
    :behind => leads(crowd.cats, crowd.dogs, facing)
  }
}

// Some level has most of `front` above it, and most of `back` no higher than it.
pub spec fn leads(front: [Dot], back: [Dot], facing: Direction) -> Bool {
  any level: Height {
    most_above(front, facing, level) and most_below(back, facing, level + 1)
  }
}

pub spec fn most_above(dots: [Dot], facing: Direction, level: Int) -> Bool {
  2 * dots.count(dot => facing.height(dot) > level) > dots.size
}

pub spec fn most_below(dots: [Dot], facing: Direction, level: Int) -> Bool {
  2 * dots.count(dot => facing.height(dot) < level) > dots.size
}

spec fn is_middle(dots: [Dot], facing: Direction, level: Int) -> Bool {
  not most_above(dots, facing, level) and not most_below(dots, facing, level)
}

data Span { low: Height, high: Height }

fn Span.center(self) -> Height { (@low + @high) / 2 }

// The levels at which a cut halves these dots, which run from one median height to the other.
fn middle(dots: [Dot], facing: Direction) -> Span {
  claim result.low <= result.high
  claim every level: Height { most_above(dots, facing, level) == (level < result.low) }
  claim every level: Height { most_below(dots, facing, level) == (level > result.high) }

  if dots.is_empty() { return Span { low: -highest, high: highest } }
  heights = dots.map(dot => facing.height(dot)).sorted()
  prove every level: Height {
    most_above(dots, facing, level) == (level < heights[(dots.size - 1) / 2])
  } by {
    rank(heights, (dots.size - 1) / 2, level)
  }

  prove every level: Height {
    most_below(dots, facing, level) == (level > heights[dots.size / 2])
  } by {
    rank(heights, dots.size / 2, level)
  }

  Span { low: heights[(dots.size - 1) / 2], high: heights[dots.size / 2] }
}

// In a sorted list, comparing a level with one item tells how many are on each side of it.
proof fn rank(heights: [Height], at: Int, level: Height) {
  require 0 <= at < heights.size
  require every j in 0..heights.size {
    every i in 0..j { heights[i] <= heights[j] }
  }

  claim (heights.count(height => height < level) > at) == (heights[at] < level)
  claim (heights.count(height => height > level) >= heights.size - at) == (heights[at] > level)
}
