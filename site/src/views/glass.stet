// The panes of glass, and the blades that are cutting them.
import ../picture/outline { Outline, within }
import ../picture/tints { tint_of }
import ../rules/plane { Cut, Side }
import ../rules/shard { Edge }
import ../state/display
import ../state/editor
import ../state/spinner
import ./placed { Placed }

pub view Panes() {
  for i, split in editor.window.splits key i {
    for side in Side.all {
      <Placed at={display.placements[2 * i + Int(side)]}>
        <Pane
          edges={split.piece.edges + [Edge { cut: cut_shown(i), side }]}
          is_lit={spinner.turns[i] is none}
        />
      </Placed>
    }
  }
}

view Pane(edges: List<Edge>, is_lit: Bool) {
  live points = within(edges).points()

  <g class="pane" class.unlit={not is_lit} style.color={tint_of(edges).color}>
    <polygon class="glass" fill={tint_of(edges).color} points={@points}/>
    <polygon class="streets" fill="url(#streets)" points={@points}/>
    <polygon class="lead" fill="url(#sheen)" points={@points}/>
  </g>
}

// The gold along each shard's kept edges.
pub view Gilding(...g) {
  <g class="gilding" ...>
    for index, part in editor.window.shards key index {
      if not part.edges.any(edge => edge.is_kept) { continue }
      shape = within(part.edges)
      <Placed at={display.placements[index]}>
        for round, edge in part.edges key round {
          if edge.is_kept and shape.chord(edge.cut) is some((from, to)) {
            <polyline points={Outline { corners: [from, to] }.points()}/>
          }
        }
      </Placed>
    }
  </g>
}

pub view Blades() {
  for i, split in editor.window.splits key i {
    (from, to) = within(split.piece.edges).chord(cut_shown(i)) else continue

    // The angle comes from the cut, since both ends are the same point if it crosses a hairline.
    degrees = cut_shown(i).facing.degrees() + 90.0

    // The first blade is long enough to reach across the frame.
    length = (to - from).length() + if editor.rounds == 1 { 90.0 } else { 12.0 }
    middle = (from + to) / 2.0
    <g
      class="blade"
      class.watched={i == spinner.watched}
      class.turning={spinner.turns[i] is not none}
      transform="translate({middle.x.to_fixed(1)} {middle.y.to_fixed(1)}) rotate({degrees.to_fixed(2)}) scale({(length / 200.0).to_fixed(3)} 1)"
    >
      <path class="gleam" d="M -100 0 H 100"/>
      <path class="glow" d="M -102 0 Q 0 -34 102 0 Q 0 34 -102 0 Z"/>
      <path class="steel" d="M -100 0 Q 0 -14 100 0 Q 0 14 -100 0 Z"/>
      <path class="bevel" d="M -100 0 H 100 Q 0 14 -100 0 Z"/>
    </g>
  }
}

// While a blade is turning, the glass is divided wherever it has got to.
fn cut_shown(index: Int) -> Cut {
  spinner.blades[index]?.cut else editor.window.splits[index].cut
}
