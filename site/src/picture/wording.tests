import ../rules/samples { split_of }

test "the dots on the line are named with their sides" {
  expect dealing(split_of([(-9, 0), (9, 0)], [])) is none
  expect dealing(split_of([(0, 0)], [])) == "1 cat goes to ruby"
  expect dealing(split_of([(0, 1), (0, 2), (0, 3)], [(0, 9)]))
    == "2 cats go to ruby, 1 cat goes to sapphire and 1 dog goes to sapphire"
}
