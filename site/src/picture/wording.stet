// The phrases that say where a cut's dots went, what's wrong with a try, and whose the cuts are.
import ../rules/line { Kept, Line }
import ../rules/plane { Cut, Kind, Side }
import ../rules/shard { Shard, Split }
import ./tally { tally }
import ./tints { tint_on }

// Says where the dots on the line went, as in "1 cat goes to ruby and 2 dogs go to sapphire".
pub fn dealing(split: Split) -> Text? {
  var phrases = List<Text>()
  for kind in Kind.all {
    for side in Side.all {
      count = tally(split.cut, split.half(side).crowd.of_kind(kind)).on_line
      if count == 0 { continue }
      who = count.with_noun("{kind.singular} goes", "{kind.plural} go")
      phrases.push("{who} to {tint_on(split, side).name}")
    }
  }

  last = try phrases.pop()
  if phrases.is_empty() { last } else { "{phrases.join(", ")} and {last}" }
}

// What's wrong with a line that's tried in place of a cut, as in "1 cat and 2 dogs too many in
// ruby, to the east".
pub fn faults(line: Line, split: Split) -> Text {
  var phrases = List<Text>()
  for side in Side.all {
    var extras = List<Text>()
    for kind in Kind.all {
      count = line.too_many(split.piece.crowd.of_kind(kind), side)
      if count > 0 { extras.push(count.with_noun(kind.singular, kind.plural)) }
    }

    if extras.is_empty() { continue }
    place = "{tint_on(split, side).name}, {bearing(line.cut(), side)}"
    phrases.push("{extras.join(" and ")} too many in {place}")
  }

  phrases.join(", and ")
}

fn bearing(cut: Cut, side: Side) -> Str {
  is_ahead = side == :ahead
  if cut.facing.x.abs() > cut.facing.y.abs() {
    if (cut.facing.x > 0) == is_ahead { "to the east" } else { "to the west" }
  } else {
    if (cut.facing.y > 0) == is_ahead { "below the line" } else { "above the line" }
  }
}

// Such as "2 of 3 cuts are yours." It's none if no cut is kept in the rounds that made these
// shards.
pub fn credit(shards: [Shard], kept: Kept) -> Text? {
  cuts = shards.size - 1
  in_rounds = kept.count((slot, _) => slot <= cuts)
  if in_rounds == 0 { return none }

  // A cut is an edge of every shard that came from its piece, so only the first of those counts it.
  var used = 0
  for index, part in shards {
    for round, edge in part.edges {
      if edge.is_kept and index % (shards.size >> round) == 0 { used += 1 }
    }
  }

  yours = "{used} of {cuts} cuts {if used == 1 { "is" } else { "are" }} yours."
  match in_rounds - used {
    0 => yours
    1 => "{yours} 1 is set aside until it's fair again."
    else => "{yours} {in_rounds - used} are set aside until they're fair again."
  }
}
