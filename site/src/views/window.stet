// The picture: the glass, and the dots on it.
import ../picture/artwork { Face, Frame, Textures }
import ../picture/panes { Glass, pane_within }
import ../rules/plane { Kind }
import ../state/editor
import ../state/hand

pub view RoseWindow() {
  <svg
    id="map"
    class="map tool-{hand.tool.name}"
    on.pointerdown={hand.press(event)}
    on.pointermove={hand.drag(event)}
    on.pointerup={hand.release(event)}
    on.pointercancel={hand.interrupt(event)}
    viewBox="-500 -500 1000 1000"
    role="img"
    aria-label="The map"
  >
    <Textures/>
    <Frame/>
    for i, part in editor.window.shards key i {
      <g class="pane"><Glass pane={pane_within(part.edges)}/></g>
    }
    <g class="dots">
      for kind in Kind.all {
        for dot in editor.town.crowd.of_kind(kind) {
          <g
            class="dot {kind.name}"
            class.held={hand.held == dot.id}
            transform="translate({dot.x} {dot.y})"
          >
            <Face kind={kind}/>
          </g>
        }
      }
    </g>
  </svg>
}
