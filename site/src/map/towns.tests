// Maps for the tests.
import ../rules/plane { Kind }
import ./link
import ./point { Point }
import ./town { Town }

// The map that's written as this text, or none if it's damaged.
pub fn read_town(text: Str) -> Town? { link.read(text, "1")?.map }

// The longest row that fits. Each bit of `kinds` says who lives in one house.
pub fn long_street(kinds: u64) -> Town {
  var map = Town()
  for house in 0..35 {
    kind: Kind = if (kinds >> house) & 1 == 0 { :cat } else { :dog }
    map.add(kind, Point { x: 24.0, y: 7.0 } * F64(house - 17))
  }

  map
}

pub fn full_town() -> Town {
  var town = Town()
  for i in 0..256 {
    town.add(
      if i % 2 == 0 { :cat } else { :dog },
      point.polar(26.0 * F64(i).sqrt(), 137.5 * F64(i)),
    )
  }

  town
}
