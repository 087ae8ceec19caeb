// The cats and dogs on the glass.
import ../picture/artwork { Face }
import ../picture/tokens { Token, tokens_of }
import ../state/editor
import ../state/hand
import ../state/spinner

pub view Dots() {
  <g class="dots">
    for token in tokens_of(editor.window.shards) { <Pet token={token}/> }
  </g>
}

view Pet(token: Token) {
  <g
    class="dot {token.kind.name}"
    class.held={hand.held == token.id}
    transform="translate({token.dot.x} {token.dot.y})"
  >
    for i, pointer in token.pointers key i {
      if spinner.turning_count > 0 { continue }
      <path
        class="pointer"
        class.exact={pointer.is_exactly_on}
        fill={token.tint.color}
        transform="rotate({pointer.degrees.to_fixed(1)})"
        d="M 33 0 L 10.5 15.5 A 18.7 18.7 0 1 1 10.5 -15.5 Z"
      />
    }
    <Face kind={token.kind}/>
  </g>
}
