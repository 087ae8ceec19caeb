import ../rules/plane { Coordinate }

fn at(x: Int, y: Int) -> Point { Point { x: F64(x), y: F64(y) } }

test "a dot goes where it's put, and can be moved and removed" {
  var town = Town()
  expect town.add(:cat, at(10, 20)) == 0 and town.add(:dog, at(-100, 0)) == 1
  town.move(1, at(-200, 50))
  expect town.dots() == [Dot { id: 0, x: 10, y: 20 }, Dot { id: 1, x: -200, y: 50 }]
  town.remove(0)
  expect town.crowd == Crowd { dogs: [Dot { id: 1, x: -200, y: 50 }] }
}

test "a dot that's dragged off the map stops at its edge" {
  var town = Town()
  town.add(:cat, at(0, 0))
  town.move(0, at(3000, 4000))
  expect town.dots() == [Dot { id: 0, x: 255, y: 340 }]
}

test "the nearest dot is found only if it's close enough" {
  var town = Town()
  town.add(:cat, at(0, 0))
  town.add(:dog, at(40, 0))
  expect town.nearest(at(25, 0), 30.0)?.id == 1
  expect town.nearest(at(25, 0), 10.0) is none
}

test "a full map fits on one spot at its edge, and takes no more" {
  var town = Town()
  for _ in 0..130 {
    for kind in Kind.all { town.add(kind, at(425, 0)) }
  }

  expect town.crowd.cats.size == 128 and town.crowd.dogs.size == 128
}

type Id = Int where 0 <= it < 4
type Edit = add(Kind, Coordinate, Coordinate) | move(Id, Coordinate, Coordinate) | remove(Id)

test "dots stay on the map, apart, and with ids of their own" (edits: List<Edit>) {
  var town = Town()
  for step in edits {
    match step {
      :add(kind, x, y) => town.add(kind, at(x, y))
      :move(id, x, y) => town.move(id, at(x, y))
      :remove(id) => town.remove(id)
    }
  }

  dots = town.dots()
  for i, a in dots {
    expect a.x * a.x + a.y * a.y <= 425 * 425
    for b in dots[..i] {
      expect a.id != b.id and (a.x - b.x).pow(2) + (a.y - b.y).pow(2) >= 25 * 25
    }
  }
}
