import ./scenes

test "a link has four characters for each dot" {
  var map = Town()
  map.add(:dog, Point { x: -424.0, y: 1.0 })
  map.add(:cat, Point {})
  expect write(map) == "dwdw-24dx"
  expect read_town("-") == Town()
}

test "a map comes back from its link with every dot in its place" (seed: Int) {
  map = scenes.surprise(seed)
  expect read_town(write(map)) == map
}

test "a damaged link is refused" {
  expect read_town(each("", "dwdw", "dwd-", "dwdw-dw-w", "DWDW-", "dwé-")) is none
  expect read_town("dwdw".repeat(129) + "-") is none
}

test "dots that a link stacks up or puts off the map are given room on it" {
  dots = (read_town("dwdwdwdw-zzzz") else panic("the link is well formed")).dots()
  expect dots.size == 3 and dots.all(dot => point.of_dot(dot).length() <= 425.0)
  expect point.of_dot(dots[1]).length() >= 25.0
}
