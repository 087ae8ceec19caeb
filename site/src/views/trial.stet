// The line that's being tried with the knife.
import ../picture/outline { within }
import ../rules/line { Line }
import ../state/knife { Try }
import ../state/spinner

// It's solid between its ends, and dashed across the rest of the piece.
pub view TriedLine(line: Line) {
  <g class="tried" class.fair={knife.is_fair}>
    if within(spinner.watched_split.piece.edges).chord(line.cut()) is some(chord) {
      <polyline class="beyond" points={chord.points()}/>
    }
    <line x1={line.from.x} y1={line.from.y} x2={line.to.x} y2={line.to.y}/>
  </g>
}

// The ends are rings, so that a face shows through. The second has an arrowhead.
pub view Ends(attempt: Try) {
  <g class="ends">
    for i, end in attempt.ends key i {
      <g class="handle" class.moving={i == attempt.moving} transform="translate({end.x} {end.y})">
        <circle r="20"/>
        if i == 1 and knife.line is some(line) {
          <path
            transform="rotate({(line.cut().facing.degrees() - 90.0).to_fixed(1)})"
            d="M 22 -10 L 38 0 L 22 10 Z"
          />
        }
      </g>
    }
  </g>
}
