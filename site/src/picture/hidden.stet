// Which shards can't be seen in the whole window.
import ../map/point { Point }
import ../rules/shard { Edge, Shard }
import ./outline { within }
import ./tints { Tint, tint_of }
import ./tokens { Token }

// Glass has to be this wide between its leads, which is about a pixel on a phone.
const least_glass = 3.0

// Circles that hold what artwork.stet draws. A drop's point has one of its own.
const face_center = Point { y: -2.5 }
const face_radius = 16.0
const drop_radius = 20.0
const tip_radius = 11.0
const tip_distance = 22.0

// As in window.css, by the number of rounds.
table lead_width(rounds: Int) -> F64 {
  5    => 3.5
  4    => 4.5
  else => 6.0
}

pub fn hidden_tints(shards: [Shard], tokens: [Token]) -> List<Tint> {
  shards.filter(part => not shows(part.edges, tokens)).map(part => tint_of(part.edges))
}

// A shard that's wider than a drop shows between its dots, however many there are.
fn shows(edges: [Edge], tokens: [Token]) -> Bool {
  if not within(edges, inset: drop_radius).corners.is_empty() { return true }
  glass = within(edges, inset: (lead_width(edges.size) + least_glass) / 2.0)
  glass.spots().any(spot => not tokens.any(token => covers(token, spot)))
}

fn covers(token: Token, spot: Point) -> Bool {
  step = spot - point.of_dot(token.dot)
  (step - face_center).length() < face_radius
    or token.pointers.any(
      drop => step.length() < drop_radius
        or (step - point.polar(tip_distance, drop.degrees)).length() < tip_radius
    )
}
