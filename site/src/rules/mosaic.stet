// The whole window: a map that's been cut in rounds, each of which halves every piece.
import ./plane { Crowd, Dot }
import ./shard { Shard, Split, whole }

pub const most_rounds = 5

pub type Rounds = Int where 1 <= it <= most_rounds

// `splits` are the cuts of the last round. Split n made shards 2n and 2n + 1.
pub data Mosaic { splits: List<Split>, shards: List<Shard> }

pub fn cut_up(crowd: Crowd, rounds: Rounds) -> Mosaic {
  claim result.shards.size == 1 << rounds
  claim result.shards == result.splits.flat_map(halves)
  claim holds_exactly(result.shards, crowd)
  claim are_even(result.shards)
  claim never panics
  claim terminates

  var mosaic = Mosaic { splits: [], shards: [whole(crowd)] }
  for round in 0..rounds {
    invariant round == 0 or mosaic.shards == mosaic.splits.flat_map(halves)

    mosaic = cut_each(mosaic.shards)
  }

  mosaic
}

fn cut_each(pieces: [Shard]) -> Mosaic {
  proved require are_even(pieces)
  claim result.shards.size == 2 * pieces.size
  claim result.shards == result.splits.flat_map(halves)
  claim is_permutation(cats_of(result.shards), cats_of(pieces))
  claim is_permutation(dogs_of(result.shards), dogs_of(pieces))
  claim are_even(result.shards)

  var splits = List<Split>(), shards = List<Shard>()
  for at, piece in pieces {
    invariant shards.size == 2 * at and shards == splits.flat_map(halves)
    invariant is_permutation(cats_of(shards), cats_of(pieces[..at]))
    invariant is_permutation(dogs_of(shards), dogs_of(pieces[..at]))
    invariant every i, part in shards { is_about_half(part, pieces[i / 2]) }

    split = Split(piece)
    shards.push(split.behind)
    shards.push(split.ahead)
    splits.push(split)
  }

  Mosaic { splits, shards }
}

// No dot is lost or doubled between the shards.
spec fn holds_exactly(shards: [Shard], crowd: Crowd) -> Bool {
  is_permutation(cats_of(shards), crowd.cats) and is_permutation(dogs_of(shards), crowd.dogs)
}

// The odd dots never pile up. Any two shards are within one of each other, however far apart.
spec fn are_even(shards: [Shard]) -> Bool {
  every a in shards {
    every b in shards {
      a.crowd.cats.size <= b.crowd.cats.size + 1
        and a.crowd.dogs.size <= b.crowd.dogs.size + 1
        and a.crowd.size() <= b.crowd.size() + 1
    }
  }
}

spec fn is_about_half(part: Shard, piece: Shard) -> Bool {
  (2 * part.crowd.cats.size - piece.crowd.cats.size).abs() <= 1
    and (2 * part.crowd.dogs.size - piece.crowd.dogs.size).abs() <= 1
    and (2 * part.crowd.size() - piece.crowd.size()).abs() <= 1
}

spec fn halves(split: Split) -> [Shard] { [split.behind, split.ahead] }
spec fn cats_of(shards: [Shard]) -> [Dot] { shards.flat_map(part => part.crowd.cats) }
spec fn dogs_of(shards: [Shard]) -> [Dot] { shards.flat_map(part => part.crowd.dogs) }

// The most rounds that leave at least one dot for every shard, though there's always a first cut.
pub fn rounds_possible(dots: Int) -> Rounds {
  claim result == 1 or (1 << result) <= dots
  claim result == most_rounds or dots < (2 << result)

  var rounds: Rounds = 1
  while rounds < most_rounds and (2 << rounds) <= dots { rounds += 1 }
  rounds
}
