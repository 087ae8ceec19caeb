// A map as text for an address: the cats, a hyphen, and the dogs. Each dot is written as its place,
// which is two base-36 digits for each coordinate. If there are kept cuts, another hyphen and those
// come last. Each takes nine characters: one for its slot, and a place for each end.
import ../rules/line { End, Kept, Line, Slot }
import ../rules/mosaic { Rounds }
import ../rules/plane { Coordinate, Dot, Kind }
import ./point { Point }
import ./town { Town }

const digits = "0123456789abcdefghijklmnopqrstuvwxyz"

// This is added to each coordinate, so that none is negative.
const offset = 500

// `moved` counts the dots that aren't where the link puts them, since there was no room there.
pub data Linked { map: Town, rounds: Rounds, moved: Int }

pub fn write(map: Town) -> Text {
  dots = "{write_dots(map.crowd.cats)}-{write_dots(map.crowd.dogs)}"
  if map.kept.is_empty() { dots } else { "{dots}-{write_cuts(map.kept)}" }
}

// This is none if the link is damaged, or has more dots than a map can hold. Every link ends with
// its rounds, so one that has none has been cut off, perhaps between two dots.
pub fn read(text: Str, rounds: Str) -> Linked? {
  if rounds.is_empty() { return none }
  (cats, some(rest)) = text.cut('-') else return none
  (dogs, cuts) = rest.cut('-')
  var map = Town()
  moved = (try add_dots(edit map, :cat, cats)) + (try add_dots(edit map, :dog, dogs))
  if cuts is some(written) {
    for slot, line in try read_cuts(written) { map.keep(slot, line) }
  }

  Linked { map, rounds: Rounds.of(rounds.to_int() else 1) else 1, moved }
}

// Gives how many of them had to go somewhere else.
fn add_dots(edit map: Town, kind: Kind, text: Str) -> Int? {
  var moved = 0
  for spot in try read_spots(text) {
    _ = try map.add(kind, spot)
    if map.crowd.of_kind(kind).last().map(point.of_dot) != spot { moved += 1 }
  }

  moved
}

fn write_dots(dots: [Dot]) -> Text { dots.map(dot => write_place(dot.x, dot.y)).join("") }

// They're in the order of their slots, so that a map has one link however it came about.
fn write_cuts(kept: Kept) -> Text {
  var text = ""
  for slot in kept.keys().sorted() { text.add(write_cut(slot, kept[slot])) }
  text
}

fn write_cut(slot: Slot, line: Line) -> Text {
  (from, to) = (line.from, line.to)
  "{Char(digits[slot])}{write_place(from.x, from.y)}{write_place(to.x, to.y)}"
}

fn write_place(x: Int, y: Int) -> Text { write_number(x) + write_number(y) }

fn write_number(coordinate: Int) -> Text {
  "{Char(digits[(coordinate + offset) / 36])}{Char(digits[(coordinate + offset) % 36])}"
}

fn read_spots(text: Str) -> List<Point>? {
  if text.size % 4 != 0 { return none }
  var spots = List<Point>()
  for dot in text.bytes.chunks(4) {
    (x, y) = try read_place(dot)
    spots.push(Point { x: F64(x), y: F64(y) })
  }

  spots
}

fn read_cuts(text: Str) -> Kept? {
  if text.is_empty() or text.size % 9 != 0 { return none }
  var kept: Kept = Map()
  for cut in text.bytes.chunks(9) {
    (slot, line) = try read_cut(cut)
    if kept.has(slot) { return none }
    kept[slot] = line
  }

  kept
}

fn read_cut(cut: [u8]) -> (Slot, Line)? {
  require cut.size == 9
  claim never panics

  slot = try Slot.of(try digits.bytes.find(cut[0]))
  (from, to) = (try read_end(cut[1..5]), try read_end(cut[5..]))
  if from == to { none } else { (slot, Line { from, to }) }
}

// A dot that's off the map is given room on it, but moving an end would make another line.
fn read_end(end: [u8]) -> End? {
  (x, y) = try read_place(end)
  End { x: try Coordinate.of(x), y: try Coordinate.of(y) }
}

fn read_place(place: [u8]) -> (Int, Int)? {
  (try read_number(place[..2]), try read_number(place[2..]))
}

fn read_number(pair: [u8]) -> Int? {
  36 * (try digits.bytes.find(pair[0])) + (try digits.bytes.find(pair[1])) - offset
}

// No kept cut moves, turns round or changes its slot on its way through a link.
pub proof fn a_cut_reads_back(slot: Slot, line: Line) {
  claim write_cut(slot, line).size == 9
  claim read_cut(write_cut(slot, line).bytes) == some((slot, line))

  an_end_reads_back(line.from)
  an_end_reads_back(line.to)
  spec written = write_cut(slot, line).bytes
  prove digits.bytes.find(written[0]) == some(Int(slot))
  prove written[1..5] == write_place(line.from.x, line.from.y).bytes
  prove written[5..] == write_place(line.to.x, line.to.y).bytes
}

proof fn an_end_reads_back(end: End) {
  claim write_place(end.x, end.y).size == 4 and read_end(write_place(end.x, end.y).bytes) == end

  // An end is just its two numbers, side by side.
  a_number_reads_back(end.x)
  a_number_reads_back(end.y)
}

proof fn a_number_reads_back(number: Coordinate) {
  claim write_number(number).size == 2 and read_number(write_number(number).bytes) == Int(number)
}
