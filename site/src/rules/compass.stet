// The directions that the blade steps through as it turns.
import ./plane { Direction }

pub const quarter_turn = 24
pub const half_turn: Int = 2 * quarter_turn
pub const full_turn: Int = 4 * quarter_turn

// The spokes are numbered clockwise from the east.
pub type Spoke = Int where 0 <= it < full_turn

// The spokes end on the sides of a diamond, which keeps them whole numbers.
pub fn direction_of(spoke: Spoke) -> Direction {
  along = spoke % quarter_turn
  rest = quarter_turn - along
  match spoke / quarter_turn {
    0 => Direction { x: rest, y: along }
    1 => Direction { x: -along, y: rest }
    2 => Direction { x: -rest, y: -along }
    else => Direction { x: along, y: -rest }
  }
}

// Two directions in the same quarter of the compass, which span the same area as two spokes side by
// side. Replacing either by their sum keeps that true.
pub spec fn are_neighbors(a: Direction, b: Direction) -> Bool {
  a.x * b.y - a.y * b.x == quarter_turn
    and ((a.x >= 0 and b.x >= 0) or (a.x <= 0 and b.x <= 0))
    and ((a.y >= 0 and b.y >= 0) or (a.y <= 0 and b.y <= 0))
}

pub proof fn spokes_are_neighbors(spoke: Spoke) {
  claim are_neighbors(direction_of(spoke), direction_of((spoke + 1) % full_turn))
}

pub fn nearest_spoke(degrees: F64) -> Spoke {
  claim never panics

  quarter = (degrees / 90.0).floor()
  slope = (degrees - 90.0 * quarter).to_radians()
  along = slope.sin() / (slope.sin() + slope.cos())
  steps = ((quarter + along) * F64(quarter_turn)).round().to_int_clamped()
  steps.floor_mod(full_turn)
}

test "each spoke is the nearest to its own angle" (spoke: Spoke) {
  expect nearest_spoke(direction_of(spoke).degrees()) == spoke
}
