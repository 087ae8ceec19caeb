// The whole window: a map that's been cut in rounds, each of which halves every piece.
import ./line { Kept, Slot }
import ./plane { Crowd, Dot }
import ./shard { Edge, Shard, Split, follows, whole }

pub const most_rounds = 5

pub type Rounds = Int where 1 <= it <= most_rounds

// `splits` are the cuts of the last round. Split n made shards 2n and 2n + 1. `history` has the
// cuts of every round, which only the proofs keep.
pub data Mosaic { splits: List<Split>, shards: List<Shard>, history: ProofOnly<List<List<Split>>> }

pub fn cut_up(crowd: Crowd, rounds: Rounds, kept: Kept = Map()) -> Mosaic {
  claim result.shards.size == 1 << rounds
  claim result.shards == result.splits.flat_map(halves)
  claim result.history.size == rounds and result.history[rounds - 1] == result.splits
  claim each_round_divides_the_last(result.history, crowd)
  claim every splits in result.history { each_follows(splits, kept) }
  claim every part in result.shards { part.edges.size == rounds }
  claim every i, part in result.shards { place_of(part.edges) == i }
  claim are_parted(result.shards)
  claim holds_exactly(result.shards, crowd)
  claim are_even(result.shards)
  claim if rounds <= rounds_possible(crowd.size()) and crowd.size() > 1 {
    every part in result.shards { part.crowd.size() > 0 }
  }

  claim never panics
  claim terminates

  var mosaic = Mosaic { splits: [], shards: [whole(crowd)], history: proof_only([]) }
  for round in 0..rounds {
    invariant round == 0 or mosaic.shards == mosaic.splits.flat_map(halves)
    invariant round > 0 or mosaic.shards == [whole(crowd)]
    invariant mosaic.history.size == round
    invariant round == 0 or mosaic.history[round - 1] == mosaic.splits
    invariant every part in mosaic.shards { part.crowd.size() >= crowd.size() >> round }

    mosaic = cut_each(mosaic.shards, kept, mosaic.history)
  }

  mosaic
}

// The slot of the cut that divides one of a round's pieces.
pub fn slot_of(piece: Int, pieces: Int) -> Slot {
  require 0 <= piece < pieces <= 16

  pieces + piece
}

fn cut_each(pieces: [Shard], kept: Kept, history: ProofOnly<List<List<Split>>>) -> Mosaic {
  proved require pieces.size <= 16
  proved require are_even(pieces) and are_parted(pieces)
  claim result.shards.size == 2 * pieces.size
  claim result.shards == result.splits.flat_map(halves)
  claim result.splits.map(split => split.piece) == pieces
  claim each_follows(result.splits, kept)
  claim result.history == history + [result.splits]
  claim every i, part in result.shards { is_cut_from(part, pieces[i / 2]) }
  claim every i, part in result.shards { is_about_half(part, pieces[i / 2]) }
  claim every i, part in result.shards {
    place_of(part.edges) == 2 * place_of(pieces[i / 2].edges) + i % 2
  }

  claim are_parted(result.shards)
  claim is_permutation(cats_of(result.shards), cats_of(pieces))
  claim is_permutation(dogs_of(result.shards), dogs_of(pieces))
  claim are_even(result.shards)

  var splits = List<Split>(), shards = List<Shard>()
  for at, piece in pieces {
    // The shards so far have just the dots of the pieces so far.
    invariant is_permutation(cats_of(shards), cats_of(pieces[..at]))
      and is_permutation(dogs_of(shards), dogs_of(pieces[..at]))
    invariant every i, part in shards { is_about_half(part, pieces[i / 2]) }
    invariant every i, split in splits { follows(split, kept.get(pieces.size + i)) }
    invariant every i, part in shards {
      place_of(part.edges) == 2 * place_of(pieces[i / 2].edges) + i % 2
    }

    invariant every i in 0..at {
      are_across(shards[2 * i], shards[2 * i + 1], pieces[i].edges.size)
    }

    split = Split(piece, kept: kept.get(slot_of(at, pieces.size)))
    proof split_keeps_the_dots(shards, pieces[..at], split)
    shards.push(split.behind)
    shards.push(split.ahead)
    splits.push(split)
  }

  Mosaic { splits, shards, history: proof_only(history + [splits]) }
}

proof fn split_keeps_the_dots(shards: [Shard], pieces: [Shard], split: Split) {
  require is_permutation(cats_of(shards), cats_of(pieces))
  require is_permutation(dogs_of(shards), dogs_of(pieces))
  claim is_permutation(cats_of(shards + halves(split)), cats_of(pieces + [split.piece]))
  claim is_permutation(dogs_of(shards + halves(split)), dogs_of(pieces + [split.piece]))
}

// The first round cuts the whole map, and each later one cuts the very shards that the round before
// left. So what a Split claims holds for every cut in the window, and not just the last round's.
spec fn each_round_divides_the_last(history: [List<Split>], crowd: Crowd) -> Bool {
  every round, splits in history {
    splits.map(split => split.piece)
      == if round == 0 { [whole(crowd)] } else { history[round - 1].flat_map(halves) }
  }
}

// Each cut of a round goes by the line that's kept in its own slot, and by no other.
spec fn each_follows(splits: [Split], kept: Kept) -> Bool {
  splits.size <= 16 and every at, split in splits { follows(split, kept.get(splits.size + at)) }
}

// A shard's place in its round, which is its sides read as a binary number.
pub spec fn place_of(edges: [Edge]) -> Int {
  claim result >= 0

  newest = edges.last() else return 0
  2 * place_of(edges[..edges.size - 1]) + Int(newest.side == :ahead)
}

// No dot is lost or doubled between the shards.
spec fn holds_exactly(shards: [Shard], crowd: Crowd) -> Bool {
  is_permutation(cats_of(shards), crowd.cats) and is_permutation(dogs_of(shards), crowd.dogs)
}

// The odd dots never pile up. Any two shards are within one of each other, however far apart.
spec fn are_even(shards: [Shard]) -> Bool {
  every a in shards {
    every b in shards {
      a.crowd.cats.size <= b.crowd.cats.size + 1
        and a.crowd.dogs.size <= b.crowd.dogs.size + 1
        and a.crowd.size() <= b.crowd.size() + 1
    }
  }
}

// No two shards overlap, since some cut has one of them on each side.
spec fn are_parted(shards: [Shard]) -> Bool {
  every j in 0..shards.size {
    every i in 0..j {
      any round in 0..shards[i].edges.size { are_across(shards[i], shards[j], round) }
    }
  }
}

spec fn are_across(a: Shard, b: Shard, round: Int) -> Bool {
  0 <= round < min(a.edges.size, b.edges.size)
    and a.edges[round].cut == b.edges[round].cut
    and a.edges[round].side != b.edges[round].side
}

// A shard keeps all of its piece's edges, and gains one.
spec fn is_cut_from(part: Shard, piece: Shard) -> Bool {
  part.edges.size == piece.edges.size + 1 and part.edges[..piece.edges.size] == piece.edges
}

spec fn is_about_half(part: Shard, piece: Shard) -> Bool {
  (2 * part.crowd.cats.size - piece.crowd.cats.size).abs() <= 1
    and (2 * part.crowd.dogs.size - piece.crowd.dogs.size).abs() <= 1
    and (2 * part.crowd.size() - piece.crowd.size()).abs() <= 1
}

spec fn halves(split: Split) -> [Shard] { [split.behind, split.ahead] }
spec fn cats_of(shards: [Shard]) -> [Dot] { shards.flat_map(part => part.crowd.cats) }
spec fn dogs_of(shards: [Shard]) -> [Dot] { shards.flat_map(part => part.crowd.dogs) }

// The most rounds that leave at least one dot for every shard, though there's always a first cut.
pub fn rounds_possible(dots: Int) -> Rounds {
  claim result == 1 or (1 << result) <= dots
  claim result == most_rounds or dots < (2 << result)

  var rounds: Rounds = 1
  while rounds < most_rounds and (2 << rounds) <= dots { rounds += 1 }
  rounds
}
