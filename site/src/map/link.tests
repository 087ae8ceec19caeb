import ../rules/samples { line_at }
import ./scenes
import ./towns { read_town }

test "a link has four characters for each dot" {
  var map = Town()
  map.add(:dog, Point { x: -424.0, y: 1.0 })
  map.add(:cat, Point {})
  expect write(map) == "dwdw-24dx"
  expect read_town("-") == Town()
}

test "a map comes back from its link with every dot in its place" (seed: Int) {
  map = scenes.surprise(seed)
  expect read_town(write(map)) == map
}

test "a damaged link is refused" {
  expect read_town(each("", "dwdw", "dwd-", "dwdw-dw-w", "DWDW-", "dwé-")) is none
  expect read_town("dwdw".repeat(129) + "-") is none
}

test "dots that a link stacks up or puts off the map are given room on it" {
  dots = (read_town("dwdwdwdw-zzzz") else panic("the link is well formed")).dots()
  expect dots.size == 3 and dots.all(dot => point.of_dot(dot).length() <= 425.0)
  expect point.of_dot(dots[1]).length() >= 25.0
}

test "kept cuts follow the dogs, in the order of their slots" {
  var map = Town()
  map.keep(31, line_at(-500, -500, 500, 500))
  map.keep(1, line_at(0, -300, 0, 300))
  expect write(map) == "--1dw5kdwm8v0000rsrs"
  for slot in [1, 31] { map.forget(slot) }
  expect write(map) == "-"
}

test "a map comes back from its link with every kept cut, fair or not" (seed: Int, kept: Kept) {
  var map = scenes.surprise(seed)
  for slot, line in kept { map.keep(slot, line) }
  expect read_town(write(map)) == map
}

test "a link whose cuts can't be read is refused" {
  expect read_town("dwdw--1dw5kdwm8") is not none
  cuts = each(
    "",
    "1dw5kdwm",
    "1dw5kdwm82",
    "1dw5kdwm8-",
    "1dw5kDWM8",
    "1dw5kdwé",
    "0dw5kdwm8",           // There's no such slot,
    "wdw5kdwm8",           // nor this one.
    "1dw5kdw5k",           // The ends are equal.
    "1dw5kdwrt",           // An end is off the map.
    "1dw5kdwm81dw5kdwm9",  // Two cuts share a slot.
  )
  expect read_town("dwdw--{cuts}") is none
}
