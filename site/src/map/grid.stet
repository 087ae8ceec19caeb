// The squared paper, and how its crossings are shared out among the dots.
import ../rules/plane { Coordinate, Dot }
import ./town

// How far apart the lines are. Two of them pass through the center.
pub const gap = 40

pub data Crossing { x: Coordinate, y: Coordinate }

const crossings = crossings_on_map()

pub fn is_on_crossing(dot: Dot) -> Bool { dot.x % gap == 0 and dot.y % gap == 0 }

pub fn snapped(dots: [Dot]) -> List<Dot> {
  proved require dots.size <= 2 * town.most_of_a_kind
  claim never panics
  claim terminates
  claim is_snap_of(dots, result)

  proof the_list_is_right()
  moved_to(dots, crossings)
}

fn moved_to(dots: [Dot], all: [Crossing]) -> List<Dot> {
  proved require dots.size <= all.size and all.all_distinct(at => at)
  proved require every at: Crossing { all.has(at) == is_usable(at) }
  claim is_snap_of(dots, result)

  allotted = allot(dots, all)
  moved = List.filled_by(dots.size, i => Dot { id: dots[i].id, x: allotted[i].x, y: allotted[i].y })
  prove every i, at in allotted { crossing_of(moved[i]) == at }
  moved
}

// Each dot has a crossing of its own on the map. If it would prefer another, a dot that was at
// least as near has that one.
pub spec fn is_snap_of(before: [Dot], after: [Dot]) -> Bool {
  after.size == before.size
    and (every i, dot in after { dot.id == before[i].id and is_usable(crossing_of(dot)) })
    and (every i, a in after {
      every j, b in after { i == j or crossing_of(a) != crossing_of(b) }
    })
    and every i, dot in before {
      every at: Crossing {
        if is_usable(at) and prefers(dot, at, crossing_of(after[i])) {
          any j, rival in before {
            crossing_of(after[j]) == at and away(rival, at) <= away(dot, at)
          }
        }
      }
    }
}

// These spell out the README's numbers, so that a slip in the code's constants can't change them.
spec fn is_usable(at: Crossing) -> Bool {
  at.x % 40 == 0 and at.y % 40 == 0 and at.x * at.x + at.y * at.y <= 425 * 425
}

pub spec fn crossing_of(dot: Dot) -> Crossing { Crossing { x: dot.x, y: dot.y } }

pub spec fn away(dot: Dot, at: Crossing) -> Int {
  (dot.x - at.x) * (dot.x - at.x) + (dot.y - at.y) * (dot.y - at.y)
}

pub spec fn prefers(dot: Dot, a: Crossing, b: Crossing) -> Bool {
  away(dot, a) < away(dot, b)
    or (away(dot, a) == away(dot, b) and a.x * a.x + a.y * a.y < b.x * b.x + b.y * b.y)
}

// Dots can be closer than crossings are, so several may want the same one. Each time round, the dot
// that's nearest to a free crossing takes it, and any others that wanted it look again.
fn allot(dots: [Dot], all: [Crossing]) -> List<Crossing> {
  proved require dots.size <= all.size and all.all_distinct(at => at)
  claim never panics
  claim terminates
  claim result.size == dots.size and result.all_distinct(at => at)
  claim every at in result { all.has(at) }
  claim every i, dot in dots {
    every at in all {
      if prefers(dot, at, result[i]) { result.has(at) }
    }
  }

  claim every i, dot in dots {
    every j, at in result {
      if prefers(dot, at, result[i]) { away(dots[j], at) <= away(dot, at) }
    }
  }

  var free: List<Crossing> = all
  var wanted = dots.map(dot => nearest(dot, free))
  var waiting = List.filled_by(dots.size, i => i)
  while not waiting.is_empty() {
    decreases waiting.size
    invariant wanted.size == dots.size and waiting.size <= free.size
    invariant waiting.all_distinct(i => i) and every i in waiting { 0 <= i < dots.size }
    invariant free.all_distinct(at => at) and every at in free { all.has(at) }
    invariant every at in all { free.has(at) or wanted.has(at) }
    invariant every i, at in wanted { all.has(at) and waiting.has(i) == free.has(at) }
    invariant every i, dot in dots {
      every at in free { not prefers(dot, at, wanted[i]) }
    }

    invariant every j, at in wanted {
      waiting.has(j) or every i, dot in dots {
        (i == j or wanted[i] != at)
          and if waiting.has(i) or prefers(dot, at, wanted[i]) {
            away(dots[j], at) <= away(dot, at)
          }
      }
    }

    first = waiting.min_by(i => squared_distance(dots[i], wanted[i])) else panic("some are waiting")
    taken = wanted[first]
    strike(edit waiting, first)
    strike(edit free, taken)
    spec before = wanted
    for done, i in waiting {
      invariant wanted.size == dots.size
      invariant every j, dot in dots {
        if waiting[..done].has(j) and before[j] == taken {
          free.has(wanted[j]) and every at in free { not prefers(dot, at, wanted[j]) }
        } else {
          wanted[j] == before[j]
        }
      }

      if wanted[i] == taken { wanted[i] = nearest(dots[i], free) }
    }
  }

  wanted
}

// Takes an item off a list, and leaves the others in their order.
fn strike<T: Equal>(edit items: List<T>, item: T) {
  proved require items.has(item) and items.all_distinct(x => x)
  claim items.size == old items.size - 1 and items.all_distinct(x => x)
  claim every other: T {
    items.has(other) == ((old items).has(other) and other != item)
  }

  _ = items.remove(items.find(item) else panic("it's there"))
}

fn nearest(dot: Dot, free: [Crossing]) -> Crossing {
  proved require not free.is_empty()
  claim free.has(result) and every at in free { not prefers(dot, at, result) }

  best = free.min_by(at => (squared_distance(dot, at), at.x * at.x + at.y * at.y))
  best else panic("there are more crossings than dots")
}

fn squared_distance(dot: Dot, at: Crossing) -> Int {
  (dot.x - at.x) * (dot.x - at.x) + (dot.y - at.y) * (dot.y - at.y)
}

// They're in reading order, which settles a tie that the center doesn't.
fn crossings_on_map() -> List<Crossing> {
  var found = List<Crossing>()
  most = town.radius / gap
  for row in -most..=most {
    for column in -most..=most {
      (x, y) = (gap * column, gap * row)
      if town.is_on_map(Dot { id: 0, x, y }) { found.push(Crossing { x, y }) }
    }
  }

  found
}

proof fn the_list_is_right() {
  claim every at in crossings { is_usable(at) }
  claim every at: Crossing {
    if is_usable(at) { crossings.has(at) }
  } by {
    none_is_missed(at)
  }
}

proof fn none_is_missed(at: Crossing) {
  claim if is_usable(at) { crossings.has(at) }

  if is_usable(at) {
    spec (column, row) = (at.x / 40, at.y / 40)
    is_listed(column, row)
  }
}

proof fn is_listed(column: Int, row: Int) {
  require -10 <= column <= 10 and -10 <= row <= 10 and row * row + column * column <= 112
  claim crossings.has(Crossing { x: 40 * column, y: 40 * row })

  // There are few enough to try them all.
  prove every r in -10..=10 {
    every c in -10..=10 { is_off_or_listed(c, r) }
  }

  prove is_off_or_listed(column, row)
}

spec fn is_off_or_listed(column: Int, row: Int) -> Bool {
  row * row + column * column > 112 or crossings.any(at => at.x == 40 * column and at.y == 40 * row)
}
