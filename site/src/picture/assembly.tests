// Makes a picture for the judge without opening the page.
import ../map/point
import ../rules/shard { Shard }
import ./judge { Picture, SeenDot, SeenDrop, SeenPane }
import ./outline { within }
import ./placement { Placement }
import ./tints { tint_of }
import ./tokens { tokens_of }

// Puts the parts together as the views do, which is quick enough to try on thousands of maps.
pub fn picture_of(shards: [Shard], places: [Placement]) -> Picture {
  Picture {
    panes: List.filled_by(shards.size, i => SeenPane {
      corners: within(shards[i].edges).corners.map(corner => places[i].apply(corner)),
      color: tint_of(shards[i].edges).name,
    }),
    dots: tokens_of(shards).map(token => SeenDot {
      at: places[token.shard].apply(point.of_dot(token.dot)),
      is_cat: token.kind == :cat,
      drops: token.pointers.map(pointer => SeenDrop {
        degrees: pointer.degrees,
        color: token.tint.name,
        is_exact: pointer.is_exactly_on,
      }),
    }),
  }
}
