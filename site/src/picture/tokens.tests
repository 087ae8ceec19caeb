import ../rules/mosaic { cut_up }
import ../rules/samples { crowd_at }

test "a dot on the line points to the shard that has it, and wears its tint" {
  tokens = tokens_of(cut_up(crowd_at([(0, -50), (-90, 0), (90, 0)], [(0, 50)]), 1).shards)
  expect tokens.map(token => token.tint) == [:ruby, :ruby, :sapphire, :sapphire]
  expect tokens[0].pointers == [Pointer { degrees: 180.0, is_exactly_on: true }]
  expect tokens[1].pointers.is_empty() and tokens[2].pointers.is_empty()
  expect tokens[3].pointers == [Pointer { degrees: 0.0, is_exactly_on: true }]
}

test "a dot that only grazes the line points to its own side" {
  tokens = tokens_of(cut_up(crowd_at([(0, -50), (2, 0), (-90, 0)], [(0, 50)]), 1).shards)
  expect tokens[1].pointers == [Pointer { degrees: 0.0, is_exactly_on: false }]
}

test "a dot keeps the drop of an earlier round's line" {
  // The first cut is upright, through the first cat. The second cuts are level, and far from it.
  crowd = crowd_at([(0, -200), (-90, 200), (90, 0)], [(0, 300)])
  tokens = tokens_of(cut_up(crowd, 2).shards)
  expect tokens[0].pointers == [Pointer { degrees: 180.0, is_exactly_on: true }]
}

test "a dot that grazes an earlier round's line keeps its faint drop" {
  crowd = crowd_at([(0, -200), (2, 300), (-90, 200)], [(0, 100), (300, -300), (-300, -300)])
  tokens = tokens_of(cut_up(crowd, 2).shards)
  expect tokens[1].pointers.first() == Pointer { degrees: 0.0, is_exactly_on: false }
}
