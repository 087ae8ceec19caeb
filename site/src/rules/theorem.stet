// Why the search always finds a cut. None of this runs.
//
// Both facts come from one idea: two majorities of the same dots have a dot in common.
import ./blade { leads, leans, most_above, most_below }
import ./compass { are_neighbors, quarter_turn }
import ./plane { Crowd, Direction, Dot, Height, Side }

// No part of a direction that the search tries is larger than this. Two dots differ by at most
// 1,000 along each axis.
pub const longest: Int = 1000 * quarter_turn

// The heavy side has to change before the blade has made half a turn.
pub proof fn half_turn_swaps_sides(crowd: Crowd, start: Direction, end: Direction, side: Side) {
  require end.x == -start.x and end.y == -start.y
  require leans(crowd, start, side)
  claim not leans(crowd, end, side)
}

// While the heavy side differs at two neighbors, some cat and dog change places between them. The
// line through those two has small whole numbers, and the neighbors' sum is simpler still. So the
// sums can't grow forever, and the swinging has to stop.
pub proof fn there_is_room_between(crowd: Crowd, a: Direction, b: Direction, side: Side) {
  require are_neighbors(a, b)
  require leans(crowd, a, side) and leans(crowd, b, side.other())
  claim sum_is_short(a, b)

  match side {
    :ahead => some_pair_swaps(crowd.dogs, crowd.cats, a, b)
    :behind => some_pair_swaps(crowd.cats, crowd.dogs, a, b)
  }
}

proof fn some_pair_swaps(front: [Dot], back: [Dot], a: Direction, b: Direction) {
  require are_neighbors(a, b)
  require leads(front, back, a) and leads(back, front, b)
  claim sum_is_short(a, b)

  prove every at_a: Height {
    every at_b: Height {
      if most_above(front, a, at_a)
          and most_below(back, a, at_a + 1)
          and most_above(back, b, at_b)
          and most_below(front, b, at_b + 1) {
        sum_is_short(a, b)
      }
    }
  } by {
    // One dot of the front kind is in both of its majorities.
    counts_overlap(front, dot => a.height(dot) > at_a, dot => b.height(dot) < at_b + 1)

    // So is one of the back kind, and those two change places.
    counts_overlap(back, dot => a.height(dot) < at_a + 1, dot => b.height(dot) > at_b)
    prove every one in front {
      every other in back {
        if a.height(one) > a.height(other) and b.height(one) < b.height(other) {
          sum_is_short(a, b)
        }
      }
    } by {
      // The step between them is short, since both are on the map.
      swap_limits_sum(a, b, one.x - other.x, one.y - other.y)
    }
  }
}

// (x, y) is the step from one dot to the other, which `a` sees as forward and `b` as backward.
proof fn swap_limits_sum(a: Direction, b: Direction, x: Int, y: Int) {
  require are_neighbors(a, b) and x.abs() <= 1000 and y.abs() <= 1000
  require a.x * x + a.y * y > 0 and b.x * x + b.y * y < 0
  claim sum_is_short(a, b)

  // Solving for x and y gives each as a mix of `a` and `b` with at least one of both. So neither
  // can be small unless their sum is.
  forward = a.x * x + a.y * y
  backward = -(b.x * x + b.y * y)
  prove forward * b.y + backward * a.y == quarter_turn * x
  prove forward * b.x + backward * a.x == -quarter_turn * y
  weights_only_add(forward, b.y, backward, a.y)
  weights_only_add(forward, b.x, backward, a.x)
}

proof fn weights_only_add(weight: Int, value: Int, other_weight: Int, other: Int) {
  require weight > 0 and other_weight > 0
  require (value >= 0 and other >= 0) or (value <= 0 and other <= 0)
  claim (value + other).abs() <= (weight * value + other_weight * other).abs()
}

pub spec fn sum_is_short(a: Direction, b: Direction) -> Bool {
  (a.x + b.x).abs() <= longest and (a.y + b.y).abs() <= longest
}
