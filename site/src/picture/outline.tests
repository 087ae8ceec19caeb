import ../map/scenes { Scene }
import ../rules/mosaic { cut_up, rounds_possible }
import ../rules/plane { Direction }

const square = Outline {
  corners: [Point {}, Point { x: 10.0 }, Point { x: 10.0, y: 10.0 }, Point { y: 10.0 }],
}

fn upright_at(x: Int) -> Cut { Cut { facing: Direction { x: 1, y: 0 }, level: 2 * x } }

test "a cut leaves the part that's on the edge's side" {
  right = square.clipped(Edge { cut: upright_at(4), side: :ahead })
  expect right.points() == "4.0,0.0 10.0,0.0 10.0,10.0 4.0,10.0"
  expect right.area() == 60.0 and right.center() == Point { x: 7.0, y: 5.0 }
  expect square.chord(upright_at(4))
    == Chord { from: Point { x: 4.0 }, to: Point { x: 4.0, y: 10.0 } }
}

test "a cut along a side leaves a hairline" {
  hairline = square.clipped(Edge { cut: upright_at(10), side: :ahead })
  expect hairline.points() == "10.0,0.0 10.0,10.0"
  expect hairline.center() == Point { x: 10.0, y: 5.0 }
}

test "the shards of every scene fill the window" {
  crowd = each(Scene.all).town().crowd

  // The page never cuts a piece that has no dots.
  shards = cut_up(crowd, each(1..=rounds_possible(crowd.size()))).shards
  expect shards.sum(part => within(part.edges).area()).is_near(within([]).area(), 0.01)
  expect shards.all(part => within(part.edges).corners.size >= 2)
}
