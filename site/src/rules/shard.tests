import ./samples { Cell, cramped, crowd_at }

fn ids(dots: [Dot]) -> List<Int> { dots.map(dot => dot.id).sorted() }

test "a spare cat and a spare dog go to opposite sides" {
  split = Split(whole(crowd_at([(0, -50), (-90, 0), (90, 0)], [(0, 50)])))
  expect ids(split.behind.crowd.cats) == [0, 1] and ids(split.ahead.crowd.cats) == [2]
  expect ids(split.behind.crowd.dogs) == [] and ids(split.ahead.crowd.dogs) == [3]
}

test "dots that are all on the line are dealt out evenly" {
  split = Split(whole(crowd_at([(0, 1), (0, 2), (0, 3), (0, 4)], [(0, 8), (0, 9)])))
  expect ids(split.behind.crowd.cats) == [0, 1] and ids(split.ahead.crowd.cats) == [2, 3]
  expect ids(split.behind.crowd.dogs) == [4] and ids(split.ahead.crowd.dogs) == [5]
}

test "dots on the line make up for a side that has too few" {
  split = Split(whole(crowd_at([(-9, 0), (-8, 0), (0, 1), (0, 2)], [(0, 8), (0, 9)])))
  expect ids(split.behind.crowd.cats) == [0, 1] and ids(split.ahead.crowd.cats) == [2, 3]
}

test "every dot goes to one half" (cats: List<(Cell, Cell)>, dogs: List<(Cell, Cell)>) {
  crowd = cramped(cats, dogs)
  split = Split(whole(crowd))
  expect ids(split.behind.crowd.cats + split.ahead.crowd.cats) == ids(crowd.cats)
  expect ids(split.behind.crowd.dogs + split.ahead.crowd.dogs) == ids(crowd.dogs)
}
