import ../rules/samples { crowd_at }
import ../rules/shard { whole }

fn split_of(cats: [(Int, Int)], dogs: [(Int, Int)]) -> Split { Split(whole(crowd_at(cats, dogs))) }

test "the dots on the line are named with their sides" {
  expect dealing(split_of([(-9, 0), (9, 0)], [])) is none
  expect dealing(split_of([(0, 0)], [])) == "1 cat goes to ruby"
  expect dealing(split_of([(0, 1), (0, 2), (0, 3)], [(0, 9)]))
    == "2 cats go to ruby, 1 cat goes to sapphire and 1 dog goes to sapphire"
}

test "half a turn reverses the tilt" {
  split = split_of([(-10, -50), (10, 50)], [(100, -90), (100, 90), (200, 0), (-100, 0)])
  expect tilt(split, 0.0) == 0.5 and tilt(split, 180.0) == -0.5
}
