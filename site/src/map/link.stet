// A map as text for an address: the cats, a hyphen, and the dogs. Each dot takes four characters,
// which are two base-36 digits for each of its coordinates. If there are kept cuts, another hyphen
// and those come last. Each takes nine characters: one for its slot, and four for each end.
import ../rules/line { End, Kept, Line, Slot }
import ../rules/mosaic { Rounds }
import ../rules/plane { Coordinate, Dot }
import ./point { Point }
import ./town { Town }

const digits = "0123456789abcdefghijklmnopqrstuvwxyz"

// This is added to each coordinate, so that none is negative.
const offset = 500

// `moved` counts the dots that aren't where the link puts them, since there was no room there.
pub data Linked { map: Town, rounds: Rounds, moved: Int }

pub fn write(map: Town) -> Text {
  dots = "{write_dots(map.crowd.cats)}-{write_dots(map.crowd.dogs)}"
  if map.kept.is_empty() { dots } else { "{dots}-{write_cuts(map.kept)}" }
}

// This is none if the link is damaged. Every link ends with its rounds, so one that has none has
// been cut off, perhaps between two dots.
pub fn read(text: Str, rounds: Str) -> Linked? {
  if rounds.is_empty() { return none }
  map = try read_town(text)
  Linked { map, rounds: Rounds.of(rounds.to_int() else 1) else 1, moved: count_moved(text, map) }
}

// The map has every dot of the text that it was read from, in the same order.
fn count_moved(text: Str, map: Town) -> Int {
  given = text.replace("-", "")
  var moved = 0
  for i, dot in map.dots() {
    if not given[4 * i..].starts_with(write_dots([dot])) { moved += 1 }
  }

  moved
}

// This is none if the text is damaged, or has more dots than a map can hold.
pub fn read_town(text: Str) -> Town? {
  (cats, some(rest)) = text.cut('-') else return none
  (dogs, cuts) = rest.cut('-')
  var map = Town()
  for spot in try read_spots(cats) { _ = try map.add(:cat, spot) }
  for spot in try read_spots(dogs) { _ = try map.add(:dog, spot) }
  if cuts is some(written) {
    for slot, line in try read_cuts(written) { map.keep(slot, line) }
  }

  map
}

fn write_dots(dots: [Dot]) -> Text {
  dots.map(dot => write_number(dot.x) + write_number(dot.y)).join("")
}

// They're in the order of their slots, so that a map has one link however it came about.
fn write_cuts(kept: Kept) -> Text {
  var text = ""
  for slot in kept.keys().sorted() { text.add(write_cut(slot, kept[slot])) }
  text
}

fn write_cut(slot: Slot, line: Line) -> Text {
  "{Char(digits[slot])}{write_end(line.from)}{write_end(line.to)}"
}

fn write_end(end: End) -> Text { write_number(end.x) + write_number(end.y) }

fn write_number(coordinate: Int) -> Text {
  "{Char(digits[(coordinate + offset) / 36])}{Char(digits[(coordinate + offset) % 36])}"
}

fn read_spots(text: Str) -> List<Point>? {
  if text.size % 4 != 0 { return none }
  var spots = List<Point>()
  for dot in text.bytes.chunks(4) {
    spots.push(Point { x: F64(try read_number(dot[..2])), y: F64(try read_number(dot[2..])) })
  }

  spots
}

fn read_cuts(text: Str) -> Kept? {
  if text.is_empty() or text.size % 9 != 0 { return none }
  var kept: Kept = Map()
  for cut in text.bytes.chunks(9) {
    (slot, line) = try read_cut(cut)
    if kept.has(slot) { return none }
    kept[slot] = line
  }

  kept
}

fn read_cut(cut: [u8]) -> (Slot, Line)? {
  require cut.size == 9
  claim never panics

  slot = try Slot.of(try digits.bytes.find(cut[0]))
  (from, to) = (try read_end(cut[1..5]), try read_end(cut[5..]))
  if from == to { none } else { (slot, Line { from, to }) }
}

// A dot that's off the map is given room on it, but moving an end would make another line.
fn read_end(end: [u8]) -> End? {
  x = try Coordinate.of(try read_number(end[..2]))
  y = try Coordinate.of(try read_number(end[2..]))
  End { x, y }
}

fn read_number(pair: [u8]) -> Int? {
  36 * (try digits.bytes.find(pair[0])) + (try digits.bytes.find(pair[1])) - offset
}

// No kept cut moves, turns round or changes its slot on its way through a link.
pub proof fn a_cut_reads_back(slot: Slot, line: Line) {
  claim write_cut(slot, line).size == 9
  claim read_cut(write_cut(slot, line).bytes) == some((slot, line))

  an_end_reads_back(line.from)
  an_end_reads_back(line.to)
  spec written = write_cut(slot, line).bytes
  prove digits.bytes.find(written[0]) == some(Int(slot))
  prove written[1..5] == write_end(line.from).bytes and written[5..] == write_end(line.to).bytes
}

proof fn an_end_reads_back(end: End) {
  claim write_end(end).size == 4 and read_end(write_end(end).bytes) == end

  // An end is just its two numbers, side by side.
  a_number_reads_back(end.x)
  a_number_reads_back(end.y)
}

proof fn a_number_reads_back(number: Coordinate) {
  claim write_number(number).size == 2 and read_number(write_number(number).bytes) == Int(number)
}
