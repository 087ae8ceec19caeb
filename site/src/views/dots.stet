// The cats and dogs.
import ../picture/artwork { Arrowhead, Drop, Face }
import ../picture/tokens { Token }
import ../state/display
import ../state/editor
import ../state/hand
import ../state/knife
import ../state/shown
import ./placed { Placed }

pub view Dots() {
  // The pointers have a layer of their own, so that none covers a neighbor's face.
  if not shown.tokens_with_drops.is_empty() {
    <g class="pointers">
      for token in shown.tokens_with_drops { <Pointers token={token}/> }
    </g>
  }
  <g class="dots">
    for token in shown.tokens {
      <Placed
        at={display.place_token(token)}
        class="dot {token.kind.name}"
        class.chosen={editor.chosen?.id == token.id}
        class.dim={knife.dims(token.id)}
        class.held={hand.held == token.id}
      >
        if editor.chosen?.id == token.id { <circle class="ring" r="23"/> }
        <Face kind={token.kind}/>
      </Placed>
    }
  </g>

  // The arrowheads are drawn twice, so that where two cross, neither covers the other's rim.
  if not shown.tokens_with_drops.is_empty() {
    <g class="arrowheads"><Arrowheads tokens={shown.tokens_with_drops}/></g>
    <g class="arrowheads rims"><Arrowheads tokens={shown.tokens_with_drops}/></g>
  }
}

view Pointers(token: Token) {
  <Placed
    at={display.place_token(token)}
    class="for-{token.kind.name}"
    class.chosen={editor.chosen?.id == token.id}
    class.dim={knife.dims(token.id)}
  >
    for i, pointer in token.pointers key i {
      <Drop pointer={pointer} tint={token.tint}/>
    }
  </Placed>
}

view Arrowheads(tokens: [Token]) {
  for token in tokens if token.pointers.any(pointer => pointer.is_exactly_on) {
    <Placed
      at={display.place_token(token)}
      class.chosen={editor.chosen?.id == token.id}
      class.dim={knife.dims(token.id)}
    >
      for i, pointer in token.pointers key i {
        if pointer.is_exactly_on { <Arrowhead degrees={pointer.degrees} tint={token.tint}/> }
      }
    </Placed>
  }
}
