import ./plane { Coordinate }
import ./samples { Cell, cramped, crowd_at, is_halved, tally }

test "a cat and a dog are only halved by the line through both" {
  crowd = crowd_at([(-313, 77)], [(402, -119)])
  cut = find_cut(crowd, 0).cut
  expect tally(cut, crowd.cats) == (0, 1, 0) and tally(cut, crowd.dogs) == (0, 1, 0)
}

test "the search stops at once if its first try works" {
  crowd = crowd_at([(-10, 0), (10, 0)], [(-10, 50), (10, 50)])
  expect find_cut(crowd, 0).tries == [Direction { x: 24, y: 0 }]
}

test "the blade turns until it lies along two crowds that are side by side" {
  crowd = crowd_at([(-400, -1), (-400, 1)], [(400, -1), (400, 1)])
  search = find_cut(crowd, 0)
  expect search.cut == Cut { facing: Direction { x: 0, y: 24 }, level: 0 }
  expect search.tries.size == 25
}

test "the narrowest angle on the map is found" {
  crowd = crowd_at([(-500, -500)], [(500, -499)])
  cut = find_cut(crowd, each(0..full_turn)).cut
  expect tally(cut, crowd.cats) == (0, 1, 0) and tally(cut, crowd.dogs) == (0, 1, 0)
}

test "dots that share lines and spots are halved" (
  cats: List<(Cell, Cell)>,
  dogs: List<(Cell, Cell)>,
  start: Spoke,
) {
  crowd = cramped(cats, dogs)
  cut = find_cut(crowd, start).cut
  expect is_halved(cut, crowd.cats) and is_halved(cut, crowd.dogs)
}

test "dots anywhere are halved, by the last direction that was tried" (crowd: Crowd, start: Spoke) {
  search = find_cut(crowd, start)
  expect is_halved(search.cut, crowd.cats) and is_halved(search.cut, crowd.dogs)
  expect search.tries.last() == search.cut.facing
}
