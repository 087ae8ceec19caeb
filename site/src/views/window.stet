// The picture: the glass, and the dots on it.
import ../picture/artwork { Frame, Textures }
import ../state/hand
import ./dots { Dots }
import ./glass { Blades, Panes }

pub view RoseWindow() {
  <svg
    id="map"
    class="map tool-{hand.tool.name}"
    on.pointerdown={hand.press(event)}
    on.pointermove={hand.drag(event)}
    on.pointerup={hand.release(event)}
    on.pointercancel={hand.interrupt(event)}
    viewBox="-500 -500 1000 1000"
    role="img"
    aria-label="The map"
  >
    <Textures/>
    <Frame/>
    <Panes/>
    <Blades/>
    <Dots/>
  </svg>
}
