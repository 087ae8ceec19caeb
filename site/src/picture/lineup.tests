import ../map/towns { full_town }
import ../rules/mosaic { cut_up, most_rounds }
import ./outline { within }

test "even on a full map, each card holds its glass and its dots with no overlap" {
  shards = cut_up(full_town().crowd, each(1..=most_rounds)).shards
  lineup = Lineup(shards, each(200.0, 296.0, 366.0, 432.0, 560.0, 640.0, 820.0))
  for index, part in shards {
    top = lineup.top_of(index)
    expect top.y + lineup.card.y < lineup.height - 499.9
    shape = within(part.edges)
    glass = lineup.place_glass(index, shape)
    expect glass.scale > 0.05
    for corner in shape.corners {
      at = glass.apply(corner) - top
      expect at.x.abs() < lineup.card.x / 2.0
        and 0.0 < at.y < lineup.name_caption() - lineup.large_type() / 2.0
    }

    var seats = List<Point>()
    for kind in Kind.all {
      for rank in 0..part.crowd.of_kind(kind).size {
        seat = lineup.seat(index, kind, rank) - top
        expect seat.x.abs() < lineup.card.x / 2.0 - 14.0
        expect lineup.caption(kind) < seat.y < lineup.card.y - 14.0
        expect seats.all(other => (other - seat).length() > 27.0)
        seats.push(seat)
      }
    }
  }
}
