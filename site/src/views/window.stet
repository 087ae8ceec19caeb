// The picture: the glass, and the dots on it.
import ../picture/artwork { Frame, Textures }
import ../state/display
import ../state/editor
import ../state/hand
import ./cards { Cards }
import ./dots { Dots }
import ./glass { Blades, Panes }

pub view RoseWindow() {
  <svg
    id="map"
    class="map tool-{hand.tool.name} layout-{display.layout.name} rounds-{editor.rounds}"
    class.in-stroke={editor.is_in_stroke}
    on.pointerdown={hand.press(event)}
    on.pointermove={hand.drag(event)}
    on.pointerup={hand.release(event)}
    on.pointercancel={hand.interrupt(event)}
    viewBox="-500 -500 1000 1000"
    role="img"
    aria-label="The map"
  >
    <Textures/>
    <Frame/>
    if display.layout == :lined_up { <Cards/> }
    <Panes/>
    if display.layout == :whole { <Blades/> }
    <Dots/>
  </svg>
}
