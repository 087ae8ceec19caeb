// The search for a cut that halves both kinds. The blade turns a step at a time, always halving the
// cats, until the dogs' heavy side changes. Then it swings to and fro within that last step.
//
// It's proved to end with a cut for any dots at all, which is the ham sandwich theorem for finite
// sets in the plane. theorem.stet has the two facts that this rests on.
import ./blade { hold, leans }
import ./compass { Spoke, are_neighbors, direction_of, full_turn, half_turn, spokes_are_neighbors }
import ./plane { Crowd, Cut, Direction, Side }
import ./theorem { half_turn_swaps_sides, longest, there_is_room_between }

// `tries` has each way that the blade faced, in order.
pub data Search { cut: Cut, tries: List<Direction> }

pub fn find_cut(crowd: Crowd, start: Spoke) -> Search {
  claim result.cut.halves_both(crowd)
  claim never panics
  claim terminates

  var facing = direction_of(start)
  var tries: List<Direction> = [facing]
  first = hold(crowd, facing)
  first_side = first.heavy_side else return Search { cut: first.cut, tries }
  for step in 0..half_turn {
    invariant facing == direction_of((start + step) % full_turn)

    // The heavy side hasn't changed yet.
    invariant leans(crowd, facing, first_side)

    next = direction_of((start + step + 1) % full_turn)
    proof spokes_are_neighbors((start + step) % full_turn)
    tries.push(next)
    blade = hold(crowd, next)
    side = blade.heavy_side else return Search { cut: blade.cut, tries }
    if side != first_side { return close_in(crowd, facing, next, first_side, tries) }
    facing = next
  }

  proof half_turn_swaps_sides(crowd, direction_of(start), facing, first_side)
  panic("the dogs can't be heavy on the same side after half a turn")
}

// The dogs are heavy on `early_side` at `from`, and on the other side at `to`, so a cut is
// somewhere between. Adding two directions gives the simplest one between them. Halving the angle
// would never land exactly on a line through two dots, which an odd crowd may need.
fn close_in(
  crowd: Crowd,
  from: Direction,
  to: Direction,
  early_side: Side,
  take tries: List<Direction>,
) -> Search {
  proved require are_neighbors(from, to)
  proved require leans(crowd, from, early_side) and leans(crowd, to, early_side.other())
  claim result.cut.halves_both(crowd)

  var early = from, late = to
  loop {
    invariant are_neighbors(early, late)

    // The heavy sides still differ, so the cut is still between the two.
    invariant leans(crowd, early, early_side) and leans(crowd, late, early_side.other())
    decreases 4 * longest - reach(early) - reach(late)

    proof there_is_room_between(crowd, early, late, early_side)
    between = Direction { x: early.x + late.x, y: early.y + late.y }
    tries.push(between)
    blade = hold(crowd, between)
    side = blade.heavy_side else return Search { cut: blade.cut, tries }
    if side == early_side { early = between } else { late = between }
  }
}

spec fn reach(direction: Direction) -> Int { direction.x.abs() + direction.y.abs() }
