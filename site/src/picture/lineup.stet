// The line-up: a card for each shard, with its glass above and its dots in rows below. Every card
// has the same seats, so a dot more or less is easy to spot.
import ../map/point { Point }
import ../rules/plane { Kind }
import ../rules/shard { Shard }
import ./extent
import ./outline { Outline }
import ./placement { Placement, fitted }

const margin = 12.0

// The sizes of the captions' type, before the zoom.
const large_type_size = 19.0
const small_type_size = 15.6

// The smallest type is at least this many pixels high, which leaves a little over ten.
const least_type_pixels = 10.2

// A card is wide enough for its longest caption.
const least_card_width = 112.0

// The glass is squeezed this far to save scrolling. If that isn't enough, it may as well have room.
const least_glass_height = 40.0
const roomy_glass_height = 60.0

pub type Lineup {
  columns: Int,
  pub readonly height: F64,
  pub readonly card: Point,
  pub readonly zoom: F64,
  most_cats: Int,
  most_dogs: Int,
}

// The picture is drawn `pixels` wide. If that's small, the cards take more rows and more height.
pub fn Lineup.new(shards: [Shard], pixels: F64) -> Lineup {
  var columns = if shards.size > 8 { 8 } else { min(shards.size, 4) }
  legible = least_type_pixels * extent.size / (pixels * small_type_size)
  zoom = max(legible, if columns == 8 { 1.0 } else { 1.4 })
  while columns > 1 and extent.size / F64(columns) < least_card_width * zoom { columns /= 2 }
  rows = F64(shards.size / columns)
  var lineup = Lineup {
    columns,
    height: extent.size,
    card: Point { x: extent.size / F64(columns), y: extent.size / rows },
    zoom,
    most_cats: shards.map(part => part.crowd.cats.size).max() else 0,
    most_dogs: shards.map(part => part.crowd.dogs.size).max() else 0,
  }

  if lineup.glass_height() >= least_glass_height * zoom { return lineup }
  lacking = roomy_glass_height * zoom - lineup.glass_height()
  lineup.card.y += lacking
  lineup.height += rows * lacking
  lineup
}

pub fn Lineup.scrolls(self) -> Bool { @height > extent.size }

pub fn Lineup.large_type(self) -> F64 { large_type_size * @zoom }
pub fn Lineup.small_type(self) -> F64 { small_type_size * @zoom }

// The middle of a card's top edge. The other places on a card are measured down from there.
pub fn Lineup.top_of(self, index: Int) -> Point {
  Point {
    x: (F64(index % @columns) + 0.5) * @card.x - extent.half,
    y: F64(index / @columns) * @card.y - extent.half,
  }
}

pub fn Lineup.place_glass(self, index: Int, shape: Outline) -> Placement {
  size = Point { x: @card.x - 2.0 * margin * @zoom, y: @glass_height() }
  fitted(shape, @top_of(index) + Point { y: margin + size.y / 2.0 }, size)
}

// Where the dot with this rank among its shard's kind sits.
pub fn Lineup.seat(self, index: Int, kind: Kind, rank: Int) -> Point {
  across = min(@per_row(), if kind == :cat { @most_cats } else { @most_dogs })
  @top_of(index) + Point {
    x: (F64(rank % @per_row()) - F64(across - 1) / 2.0) * @pitch(),
    y: @caption(kind) + F64(rank / @per_row() + 1) * @pitch(),
  }
}

// The card is filled from the bottom up, and the glass gets what's left.
pub fn Lineup.caption(self, kind: Kind) -> F64 {
  dogs = @card.y - margin - (@rows(@most_dogs) + 0.5) * @pitch()
  if kind == :dog { dogs } else { dogs - (@rows(@most_cats) + 1.0) * @pitch() }
}

pub fn Lineup.area_caption(self) -> F64 { @caption(:cat) - 0.85 * @pitch() }
pub fn Lineup.name_caption(self) -> F64 { @area_caption() - 0.8 * @pitch() }

fn Lineup.glass_height(self) -> F64 { @name_caption() - 1.5 * margin - @pitch() / 2.0 }
fn Lineup.pitch(self) -> F64 { 28.0 * @zoom }
fn Lineup.per_row(self) -> Int { ((@card.x - margin) / @pitch()).to_int_clamped(1, 12) }
fn Lineup.rows(self, dots: Int) -> F64 { F64(dots.ceil_div(@per_row())) }
