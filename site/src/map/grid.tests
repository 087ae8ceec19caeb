import ./link
import ./point { Point }
import ./scenes { Scene }
import ./town { Town }
import ./towns { full_town, long_street, read_town }

fn snap(places: [(Int, Int)]) -> List<(Int, Int)> {
  dots = List.filled_by(places.size, id => Dot { id, x: places[id].0, y: places[id].1 })
  snapped(dots).map(dot => (dot.x, dot.y))
}

test "a dot takes the nearest crossing, and of equals the one nearest the center" {
  expect snap([]) == []
  expect snap([(19, -21), (-140, 61), (200, -120), (-61, 260)])
    == [(0, -40), (-120, 80), (200, -120), (-80, 240)]
  expect snap([(100, 100), (-100, 100), (100, -100), (-100, -100)])
    == [(80, 80), (-80, 80), (80, -80), (-80, -80)]
}

test "a dot at the rim passes over a crossing that's off the map" {
  expect snap([(425, 0), (301, 300), (-143, 400)]) == [(400, 0), (280, 280), (-120, 400)]
}

test "the nearer of two dots gets the crossing that both want, whichever comes first" {
  expect snap([(18, 18), (0, 0)]) == [(40, 0), (0, 0)]
  expect snap([(-15, 0), (12, 0)]) == [(-40, 0), (0, 0)]
  expect snap([(12, 0), (-15, 0)]) == [(0, 0), (-40, 0)]
}

test "of two dots that are equally near, the earlier gets it" {
  expect snap([(13, 0), (-13, 0)]) == [(0, 0), (-40, 0)]
  expect snap([(-13, 0), (13, 0)]) == [(0, 0), (40, 0)]
}

// The README's rule, done slowly: every pairing of a dot with a crossing is tried, nearest first.
fn snapped_slowly(dots: [Dot]) -> List<Dot> {
  var pairings = List<(Int, Int, Int, Int, Int)>()
  for i, dot in dots {
    for y in -480..=480 by 40 {
      for x in -480..=480 by 40 {
        if x * x + y * y > 425 * 425 { continue }
        pairings.push(((dot.x - x).pow(2) + (dot.y - y).pow(2), i, x * x + y * y, y, x))
      }
    }
  }

  var moved = List<Dot?>.filled(dots.size, none), taken = Set<(Int, Int)>()
  for (_, i, _, y, x) in pairings.sorted() {
    if moved[i] is none and taken.add((x, y)) { moved[i] = Dot { id: dots[i].id, x, y } }
  }

  moved.map(dot => dot else panic("there's a crossing for it"))
}

fn expect_snaps(before: Town) {
  var after = before
  after.snap()
  expect after.dots() == snapped_slowly(before.dots()) and after.is_snapped()
  expect after.crowd.cats.size == before.crowd.cats.size
  expect before.is_snapped() == (after == before)
  expect read_town(link.write(after)).map(link.write) == link.write(after)
}

// A full map's dots, packed round one spot.
fn throng(x: F64, y: F64) -> Town {
  var map = Town()
  for i in 0..256 {
    map.add(if i % 2 == 0 { :cat } else { :dog }, Point { x, y })
  }

  map
}

test "every scene snaps as the slow rule says" { expect_snaps(each(Scene.all).town()) }

test "so do the longest street and the fullest maps" {
  set_time_limit(2m)
  expect_snaps(match each(0..4) {
    0 => long_street(3)
    1 => full_town()
    2 => throng(0.0, 0.0)
    else => throng(300.0, -300.0)
  })
}

// Steps of 10 make for many ties, and for dots that are on crossings already.
type Step = Int where -6 <= it <= 6
type Huddle = List<(Bool, Step, Step)> where it.size <= 16

test "so does a huddle anywhere on the map" (east: Step, south: Step, huddle: Huddle) {
  var map = Town()
  for (is_cat, x, y) in huddle {
    spot = Point { x: F64(70 * east + 10 * x), y: F64(70 * south + 10 * y) }
    map.add(if is_cat { :cat } else { :dog }, spot)
  }

  expect_snaps(map)
}
