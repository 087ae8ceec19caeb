// The panes of glass, and the blades that are cutting them.
import ../picture/outline { Outline, within }
import ../picture/tints { tint_of }
import ../rules/plane { Cut, Direction, Side }
import ../rules/shard { Edge, Shard }
import ../state/display
import ../state/editor
import ../state/knife
import ../state/shown
import ../state/spinner
import ./placed { Placed }

pub view Panes() {
  for i, split in editor.window.splits key i {
    for half, edges in panes_of(i, split.piece) key half {
      <Placed
        at={display.placements[2 * i + half]}
        class.dim={knife.is_out and i != spinner.watched}
      >
        <Pane edges={edges} is_lit={spinner.turns[i] is none}/>
      </Placed>
    }
  }
}

// The edges of a piece's two panes, or of just one if its cut is hidden.
fn panes_of(index: Int, piece: Shard) -> List<List<Edge>> {
  cut = shown.cut_of(index) else return [piece.edges]
  Side.all.map(side => piece.edges + [Edge { cut, side }])
}

view Pane(edges: List<Edge>, is_lit: Bool) {
  live points = within(edges).points()

  <g class="pane" class.unlit={not is_lit} style.color={tint_of(edges).color}>
    <polygon class="glass" fill={tint_of(edges).color} points={@points}/>

    // The streets are a slanting grid of their own, which would muddle the real one.
    if shown.has_grid {
      <Grid shape={within(edges)}/>
    } else {
      <polygon class="streets" fill="url(#streets)" points={@points}/>
    }
    <polygon class="lead" fill="url(#sheen)" points={@points}/>
  </g>
}

// One pane's part of the grid. The two lines through the center are drawn a second time.
view Grid(shape: Outline) {
  <g class="grid">
    <polygon fill="url(#grid)" points={shape.points()}/>
    for i, facing in [Direction { x: 1, y: 0 }, Direction { x: 0, y: 1 }] key i {
      chord = shape.chord(Cut { facing, level: 0 }) else continue
      <polyline class="ruling central" points={chord.points()}/>
    }
  </g>
}

// The gold along each shard's kept edges.
pub view Gilding(...g) {
  <g class="gilding" ...>
    for index, part in editor.window.shards key index {
      if not part.edges.any(edge => edge.is_kept) { continue }
      shape = within(part.edges)
      <Placed at={display.placements[index]}>
        for round, edge in part.edges key round {
          if edge.is_kept and shape.chord(edge.cut) is some(chord) {
            <polyline points={chord.points()}/>
          }
        }
      </Placed>
    }
  </g>
}

pub view Blades() {
  for i, split in editor.window.splits key i {
    cut = shown.cut_of(i) else continue
    chord = within(split.piece.edges).chord(cut) else continue

    // The angle comes from the cut, since both ends are the same point if it crosses a hairline.
    degrees = cut.facing.degrees() + 90.0

    // The first blade is long enough to reach across the frame.
    length = (chord.to - chord.from).length() + if editor.rounds == 1 { 90.0 } else { 12.0 }
    middle = (chord.from + chord.to) / 2.0
    <g
      class="blade"
      class.watched={i == spinner.watched}
      class.kept={split.is_kept}
      class.turning={spinner.turns[i] is not none}
      transform="translate({middle.x.to_fixed(1)} {middle.y.to_fixed(1)}) rotate({degrees.to_fixed(2)}) scale({(length / 200.0).to_fixed(3)} 1)"
    >
      <path class="gleam" d="M -100 0 H 100"/>
      <path class="glow" d="M -102 0 Q 0 -34 102 0 Q 0 34 -102 0 Z"/>
      <path class="steel" d="M -100 0 Q 0 -14 100 0 Q 0 14 -100 0 Z"/>
      <path class="bevel" d="M -100 0 H 100 Q 0 14 -100 0 Z"/>
    </g>
  }
}
