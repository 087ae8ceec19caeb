// The picture: the glass, and the dots on it.
import ../picture/artwork { Frame, Textures }
import ../picture/panes { Glass, pane_within }
import ../state/editor
import ../state/hand
import ./dots { Dots }

pub view RoseWindow() {
  <svg
    id="map"
    class="map tool-{hand.tool.name}"
    on.pointerdown={hand.press(event)}
    on.pointermove={hand.drag(event)}
    on.pointerup={hand.release(event)}
    on.pointercancel={hand.interrupt(event)}
    viewBox="-500 -500 1000 1000"
    role="img"
    aria-label="The map"
  >
    <Textures/>
    <Frame/>
    for i, part in editor.window.shards key i {
      <g class="pane"><Glass pane={pane_within(part.edges)}/></g>
    }
    <Dots/>
  </svg>
}
