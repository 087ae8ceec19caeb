// Ready-made maps. They're the same for everyone.
import random { Rng }
import ../rules/plane { Kind }
import ./point { Point, polar }
import ./town { Town }

// This seed was picked because the first scene then makes a handsome window.
const seed_of_scenes = 1054

pub table Scene | title: Str {
  lopsided      | "Lopsided town"
  rivals        | "Rival camps"
  spiral        | "Spiral"
  siege         | "The siege"
  odd           | "Odd numbers"
  street        | "One street"
}

pub fn Scene.town(self) -> Town {
  var map = Town(), rng = random.new(seed_of_scenes)
  match self {
    :lopsided => {
      scatter(edit map, edit rng, :cat, 22, polar(230.0, 215.0), 95.0)
      scatter(edit map, edit rng, :cat, 26, Point {}, 300.0)
      scatter(edit map, edit rng, :dog, 14, polar(240.0, 20.0), 90.0)
      scatter(edit map, edit rng, :dog, 18, Point {}, 300.0)
    }
    :rivals => {
      scatter(edit map, edit rng, :cat, 64, polar(230.0, 150.0), 85.0)
      scatter(edit map, edit rng, :dog, 16, polar(250.0, -40.0), 90.0)
    }
    :spiral => {
      spiral_arm(edit map, :cat, 64, 0.0)
      spiral_arm(edit map, :dog, 32, 180.0)
    }
    :siege => {
      scatter(edit map, edit rng, :cat, 32, polar(90.0, 230.0), 80.0)
      for i in 0..32 {
        map.add(:dog, polar(320.0 + 70.0 * rng.float(), F64(i) * 9.5 - 20.0))
      }
    }
    :odd => {
      scatter(edit map, edit rng, :cat, 11, polar(140.0, 200.0), 160.0)
      scatter(edit map, edit rng, :dog, 7, polar(160.0, 30.0), 160.0)
    }
    :street => {
      for i in -7..7 {
        map.add(
          if i < 1 { :cat } else { :dog },
          Point { x: 50.0, y: -25.0 } * F64(i) + Point { x: 25.0 },
        )
      }
    }
  }

  map
}

// A different lopsided map for each seed, with odd numbers as often as even ones.
pub fn surprise(seed: Int) -> Town {
  var map = Town(), rng = random.new(seed)
  for kind in Kind.all {
    for _ in 0..3 {
      center = polar(300.0 * rng.float(), 360.0 * rng.float())
      scatter(edit map, edit rng, kind, 6 + rng.below(18), center, 50.0 + 130.0 * rng.float())
    }
  }

  map
}

fn scatter(edit map: Town, edit rng: Rng, kind: Kind, count: Int, center: Point, spread: F64) {
  for _ in 0..count {
    loop {
      spot = center + Point { x: rng.normal(), y: rng.normal() } * spread
      if spot.length() > F64(town.radius) { continue }
      map.add(kind, spot)
      break
    }
  }
}

fn spiral_arm(edit map: Town, kind: Kind, count: Int, start_degrees: F64) {
  for i in 0..count {
    along = (F64(i + 1) / F64(count)).sqrt()
    map.add(kind, polar(410.0 * along, start_degrees + 560.0 * along))
  }
}

test "each scene has the dots that it was drawn with" {
  counts = Scene.all.map(scene => (scene.town().crowd.cats.size, scene.town().crowd.dogs.size))
  expect counts == [(48, 32), (64, 16), (64, 32), (32, 32), (11, 7), (8, 6)]
}

test "a surprise has enough dots for every round" (seed: Int) {
  expect surprise(seed).crowd.size() >= 32
}
