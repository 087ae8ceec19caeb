import ../rules/plane { Cut, Direction, Dot }
import ./tokens { Pointer }

// What's beyond a line, whose level is doubled as a cut's is.
fn beyond(x: Int, y: Int, level: Int) -> Edge {
  Edge { cut: Cut { facing: Direction { x, y }, level }, side: :ahead }
}

// An upright strip from x = 0, whose other edges don't touch it.
fn strip(tenths: Int, rounds: Int) -> List<Edge> {
  List.filled(rounds - 2, beyond(0, 1, -1000)) + [beyond(1, 0, 0), beyond(-10, 0, -2 * tenths)]
}

// A box from (0, 0) to (12, height), at 32 shards.
fn box(height: Int) -> List<Edge> {
  strip(120, 3) + [beyond(0, 1, 0), beyond(0, -1, -2 * height)]
}

fn cat_at(x: Int, y: Int, take pointers: List<Pointer> = []) -> Token {
  Token { id: 0, kind: :cat, dot: Dot { id: 0, x, y }, shard: 0, rank: 0, tint: :ruby, pointers }
}

test "a strip shows once it's 3 units wider than the lead of its round" {
  (rounds, tenths) = each((2, 90), (3, 90), (4, 75), (5, 65))
  expect shows(strip(tenths + 1, rounds), [])
  expect not shows(strip(tenths - 1, rounds), []) and not shows(strip(0, rounds), [])
}

test "so does a sliver along the window's rim" {
  expect shows([beyond(1, 0, 2 * 435)], []) and not shows([beyond(1, 0, 2 * 437)], [])
}

test "a thin shard is hidden by a face, a drop or a drop's point, unless it reaches past them" {
  down = Pointer { degrees: 90.0, is_exactly_on: true }
  up = Pointer { degrees: 270.0, is_exactly_on: true }
  expect not shows(box(20), [cat_at(6, 10)]) and shows(box(30), [cat_at(6, 10)])
  expect not shows(box(30), [cat_at(6, 10, [up])]) and shows(box(42), [cat_at(6, 10, [up])])
  expect not shows(box(42), [cat_at(6, 10, [down])]) and shows(box(50), [cat_at(6, 10, [down])])
}

test "a thin shard shows between two dots that cover its ends" {
  expect shows(box(60), [cat_at(6, 5), cat_at(6, 55)])
}
