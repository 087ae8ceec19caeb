// The glass.
import ../rules/shard { Edge }
import ./outline { Outline, within }
import ./tints { Tint, tint_of }

pub data Pane { shape: Outline, tint: Tint }

pub fn pane_within(edges: [Edge]) -> Pane { Pane { shape: within(edges), tint: tint_of(edges) } }

pub view Glass(pane: Pane) {
  live points = pane.shape.points()

  <polygon class="glass" fill={pane.tint.color} points={@points}/>
  <polygon class="streets" fill="url(#streets)" points={@points}/>
  <polygon class="lead" fill="url(#sheen)" points={@points}/>
}
