import ./samples { Cell, cramped, crowd_at, is_halved, line_at, looks_fair }

fn sizes(mosaic: Mosaic) -> List<(Int, Int)> {
  mosaic.shards.map(part => (Int(part.crowd.cats.size), Int(part.crowd.dogs.size)))
}

test "five cats and three dogs make four shards of two" {
  cats = [(-300, 10), (-280, 90), (-200, -40), (-350, -100), (20, 5)]
  mosaic = cut_up(crowd_at(cats, [(300, 300), (310, 250), (100, -400)]), 2)
  expect sizes(mosaic) == [(2, 0), (1, 1), (1, 1), (1, 1)]
}

test "an empty map is cut into empty shards" {
  expect sizes(cut_up(Crowd {}, 2)) == [(0, 0), (0, 0), (0, 0), (0, 0)]
}

test "a heap of dots on one spot is shared evenly" {
  spot: List<(Int, Int)> = [(7, 7)]
  expect sizes(cut_up(crowd_at(spot.repeat(16), spot.repeat(8)), 3)).all(size => size == (2, 1))
}

test "every round halves its pieces, and keeps each dot once" (
  cats: List<(Cell, Cell)>,
  dogs: List<(Cell, Cell)>,
  rounds: Rounds,
) {
  crowd = cramped(cats, dogs)
  mosaic = cut_up(crowd, rounds)
  for split in mosaic.splits {
    expect is_halved(split.cut, split.piece.crowd.cats)
    expect is_halved(split.cut, split.piece.crowd.dogs)
  }

  dots = mosaic.shards.flat_map(part => part.crowd.cats + part.crowd.dogs)
  expect dots.sorted_by(dot => dot.id) == crowd.cats + crowd.dogs
}

expect [0, 3, 4, 7, 8, 31, 32, 500].map(dots => Int(rounds_possible(dots)))
  == [1, 1, 2, 2, 3, 4, 5, 5]

test "cutting again moves no earlier cut" (cats: List<(Cell, Cell)>, dogs: List<(Cell, Cell)>) {
  crowd = cramped(cats, dogs)
  for rounds in 2..=most_rounds {
    pieces = cut_up(crowd, rounds).splits.map(split => split.piece)
    expect pieces == cut_up(crowd, rounds - 1).shards
  }
}

test "a kept line's left half gets the spare cat, and its right the spare dog" {
  crowd = crowd_at([(0, -50), (-90, 0), (90, 0)], [(0, 50)])
  (down, up) = (line_at(0, -9, 0, 9), line_at(0, 9, 0, -9))
  (line, left_cats) = each((down, [2, 0]), (up, [1, 0]))
  mosaic = cut_up(crowd, 1, kept: Map.of([line], it => (Slot(1), it)))
  expect sizes(mosaic) == [(2, 0), (1, 1)]
  expect mosaic.shards[0].crowd.cats.map(dot => dot.id) == left_cats
}

test "each piece is cut by its own kept line while that's fair, and otherwise as if it had none" (
  cats: List<(Cell, Cell)>,
  dogs: List<(Cell, Cell)>,
  drawn: List<(Slot, Cell, Cell, Cell, Cell)>,
) {
  crowd = cramped(cats, dogs)
  var kept: Kept = Map()
  for (slot, x1, y1, x2, y2) in drawn {
    if (x1, y1) != (x2, y2) { kept[slot] = line_at(x1, y1, x2, y2) }
  }

  var slot = 1
  for rounds in 1..=most_rounds {
    for split in cut_up(crowd, rounds, kept: kept).splits {
      if kept.get(slot) is some(line) and looks_fair(line, split.piece.crowd) {
        expect split.is_kept and split.cut == line.cut()
      } else {
        expect split == Split(split.piece)
      }

      slot += 1
    }
  }
}
