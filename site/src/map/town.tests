import ../rules/plane { Coordinate }

fn at(x: Int, y: Int) -> Point { Point { x: F64(x), y: F64(y) } }

test "a dot goes where it's put, and can be moved and removed" {
  var town = Town()
  expect town.add(:cat, at(10, 20)) == 0 and town.add(:dog, at(-100, 0)) == 1
  town.move(1, at(-200, 50))
  expect town.dots() == [Dot { id: 0, x: 10, y: 20 }, Dot { id: 1, x: -200, y: 50 }]
  town.remove(0)
  expect town.crowd == Crowd { dogs: [Dot { id: 1, x: -200, y: 50 }] }
}

test "a dot that's dragged off the map stops at its edge" {
  var town = Town()
  town.add(:cat, at(0, 0))
  town.move(0, at(3000, 4000))
  expect town.dots() == [Dot { id: 0, x: 255, y: 340 }]
}

test "the nearest dot is found only if it's close enough" {
  var town = Town()
  town.add(:cat, at(0, 0))
  town.add(:dog, at(40, 0))
  expect town.nearest(at(25, 0), 30.0)?.id == 1
  expect town.nearest(at(25, 0), 10.0) is none
}

test "a full map fits on one spot at its edge, and takes no more" {
  var town = Town()
  for _ in 0..130 {
    for kind in Kind.all { town.add(kind, at(425, 0)) }
  }

  expect town.crowd.cats.size == 128 and town.crowd.dogs.size == 128
}

type Id = Int where 0 <= it < 4
type Edit = add(Kind, Coordinate, Coordinate) | move(Id, Coordinate, Coordinate) | remove(Id)

test "dots stay on the map, apart, and with ids of their own" (edits: List<Edit>) {
  var town = Town()
  for step in edits {
    match step {
      :add(kind, x, y) => town.add(kind, at(x, y))
      :move(id, x, y) => town.move(id, at(x, y))
      :remove(id) => town.remove(id)
    }
  }

  dots = town.dots()
  for i, a in dots {
    expect a.x * a.x + a.y * a.y <= 425 * 425
    for b in dots[..i] {
      expect a.id != b.id and (a.x - b.x).pow(2) + (a.y - b.y).pow(2) >= 25 * 25
    }
  }
}

fn is_free(x: Int, y: Int, others: [Dot]) -> Bool {
  x * x + y * y <= 425 * 425 and others.all(dot => (dot.x - x).pow(2) + (dot.y - y).pow(2) >= 625)
}

fn without(id: Int, crowd: Crowd) -> Crowd {
  Crowd {
    cats: crowd.cats.filter(dot => dot.id != id),
    dogs: crowd.dogs.filter(dot => dot.id != id),
  }
}

// The claims would allow a town that refused every edit, or put each dot far from its spot.
test "an edit is carried out, and leaves every other dot as it was" (edits: List<Edit>) {
  var town = Town()
  for step in edits {
    before = town.crowd
    match step {
      :add(kind, x, y) if before.of_kind(kind).size == 128 => {
        expect town.add(kind, at(x, y)) is none and town.crowd == before
      }
      :add(kind, x, y) => {
        id = town.add(kind, at(x, y)) else panic("there's room for it")
        dot = town.crowd.of_kind(kind).last() else panic("it was added")
        expect dot.id == id and town.kind_of(id) == kind and without(id, town.crowd) == before
        if is_free(x, y, before.cats + before.dogs) { expect dot == Dot { id, x, y } }
      }
      :move(id, x, y) => {
        town.move(id, at(x, y))
        others = without(id, before)
        expect without(id, town.crowd) == others
        for kind in Kind.all {
          expect town.crowd.of_kind(kind).map(dot => dot.id)
            == before.of_kind(kind).map(dot => dot.id)
        }

        if others != before and is_free(x, y, others.cats + others.dogs) {
          expect town.dots().has(Dot { id, x, y })
        }
      }
      :remove(id) => {
        town.remove(id)
        expect town.crowd == without(id, before)
      }
    }
  }
}

test "a dot that's dropped on another stops beside it" {
  var town = Town()
  town.add(:cat, at(100, 100))
  town.add(:dog, at(-100, 0))
  town.move(1, at(100, 100))
  expect town.crowd.cats == [Dot { id: 0, x: 100, y: 100 }]
  expect 25.0 <= distance(town.crowd.dogs[0], at(100, 100)) < 30.0
}
