import ./samples { Cell, cramped, crowd_at, line_at, looks_fair, sides_of, tally }

test "going down the screen, the left is the east, and going east it's above" {
  north_east = Dot { id: 0, x: 5, y: -5 }
  expect line_at(0, -300, 0, 300).cut().side_of(north_east) == :behind
  expect line_at(0, 300, 0, -300).cut().side_of(north_east) == :ahead
  expect line_at(-300, 0, 300, 0).cut().side_of(north_east) == :behind
}

test "the longest line tells a dot that's on it from one that's a hair away" {
  line = line_at(-500, -500, 500, 499)
  expect line.is_fair(crowd_at([(500, 499)], [(-500, -500)]))
  expect not line.is_fair(crowd_at([(499, 498)], []))
}

test "any line has the sides that it's seen to have" (line: Line, dots: List<Dot>) {
  expect tally(line.cut(), dots) == sides_of(line, dots)
}

test "a line is fair just when it leaves no majority on a side" (
  cats: List<(Cell, Cell)>,
  dogs: List<(Cell, Cell)>,
) {
  crowd = cramped(cats, dogs)
  for x in -2..=2 {
    for y in -2..=2 {
      for line in [line_at(x, y, 3, 0), line_at(0, -3, x, y), line_at(x, y, x + 1, y + 1)] {
        expect line.is_fair(crowd) == looks_fair(line, crowd)
      }
    }
  }
}
