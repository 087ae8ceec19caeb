// The cats and dogs.
import ../picture/artwork { Face }
import ../picture/tokens { Token, tokens_of }
import ../state/display
import ../state/editor
import ../state/hand
import ../state/spinner
import ./placed { Placed }

pub view Dots() {
  live tokens = tokens_of(editor.window.shards)

  // The pointers have a layer of their own, so that none covers a neighbor's face.
  if spinner.turning_count == 0 {
    <g class="pointers">
      for token in @tokens if not token.pointers.is_empty() { <Pointers token={token}/> }
    </g>
  }
  <g class="dots">
    for token in @tokens {
      <Placed
        at={display.place_token(token)}
        class="dot {token.kind.name}"
        class.held={hand.held == token.id}
      >
        <Face kind={token.kind}/>
      </Placed>
    }
  </g>
}

view Pointers(token: Token) {
  <Placed at={display.place_token(token)} class="for-{token.kind.name}">
    for i, pointer in token.pointers key i {
      <path
        class="pointer"
        class.exact={pointer.is_exactly_on}
        fill={token.tint.color}
        transform="rotate({pointer.degrees.to_fixed(1)})"
        d="M 31 0 L 10.5 14.6 A 18 18 0 1 1 10.5 -14.6 Z"
      />
    }
  </Placed>
}
