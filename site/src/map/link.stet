// A map as text for an address: the cats, a hyphen, and the dogs. Each dot takes four characters,
// which are two base-36 digits for each of its coordinates.
import ../rules/mosaic { Rounds }
import ../rules/plane { Dot }
import ./point { Point }
import ./town { Town }

const digits = "0123456789abcdefghijklmnopqrstuvwxyz"

// This is added to each coordinate, so that none is negative.
const offset = 500

pub fn write(map: Town) -> Text { "{write_dots(map.crowd.cats)}-{write_dots(map.crowd.dogs)}" }

// This is none if the link is damaged. Every link ends with its rounds, so one that has none has
// been cut off, perhaps between two dots.
pub fn read(map: Str, rounds: Str) -> (Town, Rounds)? {
  if rounds.is_empty() { return none }
  (try read_town(map), Rounds.of(rounds.to_int() else 1) else 1)
}

// This is none if the text is damaged, or has more dots than a map can hold.
pub fn read_town(text: Str) -> Town? {
  (cats, some(dogs)) = text.cut('-') else return none
  var map = Town()
  for spot in try read_spots(cats) { _ = try map.add(:cat, spot) }
  for spot in try read_spots(dogs) { _ = try map.add(:dog, spot) }
  map
}

fn write_dots(dots: [Dot]) -> Text {
  dots.map(dot => write_number(dot.x) + write_number(dot.y)).join("")
}

fn write_number(coordinate: Int) -> Text {
  "{Char(digits[(coordinate + offset) / 36])}{Char(digits[(coordinate + offset) % 36])}"
}

fn read_spots(text: Str) -> List<Point>? {
  if text.size % 4 != 0 { return none }
  var spots = List<Point>()
  for dot in text.bytes.chunks(4) {
    spots.push(Point { x: try read_number(dot[..2]), y: try read_number(dot[2..]) })
  }

  spots
}

fn read_number(pair: [u8]) -> F64? {
  F64(36 * (try digits.bytes.find(pair[0])) + (try digits.bytes.find(pair[1])) - offset)
}
