import ../rules/samples { split_of }

test "half a turn reverses the tilt" {
  split = split_of([(-10, -50), (10, 50)], [(100, -90), (100, 90), (200, 0), (-100, 0)])
  expect tilt(split, 0.0) == 0.5 and tilt(split, 180.0) == -0.5
}
