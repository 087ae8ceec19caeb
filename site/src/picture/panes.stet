// The glass.
import ../rules/shard { Edge }
import ./outline { Outline, within }

const color_count = 16

pub data Pane { shape: Outline, color: Int }

pub fn pane_within(edges: [Edge]) -> Pane { Pane { shape: within(edges), color: color_of(edges) } }

// At each cut the half that's behind keeps its color, and the other gets a new one. The fifth round
// runs out of colors, so it takes them from the other side of the first cut.
pub fn color_of(edges: [Edge]) -> Int {
  var color = 0
  for round, edge in edges {
    if edge.side == :ahead {
      color += if round < 4 { 1 << round } else { 7 }
    }
  }

  color % color_count
}

pub view Glass(pane: Pane) {
  live points = pane.shape.points()

  <polygon class="glass color-{pane.color}" points={@points}/>
  <polygon class="streets" fill="url(#streets)" points={@points}/>
  <polygon class="lead" fill="url(#sheen)" points={@points}/>
}
