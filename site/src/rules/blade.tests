import ./samples { Cell, cramped, crowd_at, is_halved, tally }

const east = Direction { x: 1, y: 0 }

test "the blade halves the cats, and says where most of the dogs are" {
  crowd = crowd_at([(0, 0), (10, 0)], [(20, 5), (30, 5), (-40, 5)])
  blade = hold(crowd, east)
  expect tally(blade.cut, crowd.cats) == (1, 0, 1)
  expect tally(blade.cut, crowd.dogs) == (1, 0, 2)
  expect blade.heavy_side == :ahead
  expect hold(crowd, Direction { x: -1, y: 0 }).heavy_side == :behind
}

test "the blade slides within the cats' gap to halve the dogs too" {
  crowd = crowd_at([(0, 0), (100, 0)], [(80, 5), (90, 5)])
  expect hold(crowd, east) == Blade { cut: Cut { facing: east, level: 170 }, heavy_side: none }
}

test "an odd crowd has a dot on the blade" {
  crowd = crowd_at([(0, 0), (7, 3), (100, 0)], [])
  expect tally(hold(crowd, east).cut, crowd.cats) == (1, 1, 1)
}

test "the blade only misses if every parallel line does" (
  cats: List<(Cell, Cell)>,
  dogs: List<(Cell, Cell)>,
  slope: Cell,
) {
  crowd = cramped(cats, dogs)
  facing = Direction { x: 1, y: slope }
  var can_halve = false
  for level in -12..=12 {
    cut = Cut { facing, level }
    if is_halved(cut, crowd.cats) and is_halved(cut, crowd.dogs) { can_halve = true }
  }

  expect (hold(crowd, facing).heavy_side is none) == can_halve
}
