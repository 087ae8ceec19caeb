// Maps for the tests.
import ../rules/mosaic { cut_up, rounds_possible }
import ../rules/plane { Kind }
import ../rules/samples { line_at, looks_fair }
import ./link
import ./point { Point }
import ./town { Town }

// The map that's written as this text, or none if it's damaged.
pub fn read_town(text: Str) -> Town? { link.read(text, "1")?.map }

// The longest row that fits. Each bit of `kinds` says who lives in one house.
pub fn long_street(kinds: u64) -> Town {
  var map = Town()
  for house in 0..35 {
    kind: Kind = if (kinds >> house) & 1 == 0 { :cat } else { :dog }
    map.add(kind, Point { x: 24.0, y: 7.0 } * F64(house - 17))
  }

  map
}

pub fn full_town() -> Town {
  var town = Town()
  for i in 0..256 {
    town.add(
      if i % 2 == 0 { :cat } else { :dog },
      point.polar(26.0 * F64(i).sqrt(), 137.5 * F64(i)),
    )
  }

  town
}

// Keeps a fair line through two of its dots in about half of the pieces, as the bits of `picks`
// say.
pub fn keep_some(edit map: Town, picks: u32) {
  for rounds in 1..=rounds_possible(map.crowd.size()) {
    splits = cut_up(map.crowd, rounds, kept: map.kept).splits
    for at, split in splits {
      slot = splits.size + at
      if (picks >> slot) & 1 == 1 { continue }
      dots = split.piece.crowd.cats + split.piece.crowd.dogs
      lines = dots.flat_map(a => dots.filter(b => b != a).map(b => line_at(a.x, a.y, b.x, b.y)))
      fair = lines.filter(line => looks_fair(line, split.piece.crowd))

      // So the keys, which can put each end on any dot, can always find a cut.
      expect dots.size < 2 or not fair.is_empty()
      if not fair.is_empty() { map.keep(slot, fair[Int(picks) % fair.size]) }
    }
  }
}
