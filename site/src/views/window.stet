// The picture: the glass, and the dots on it.
import ../picture/artwork { Drop, Face, Frame, Textures }
import ../picture/extent
import ../picture/tokens { Pointer }
import ../state/display
import ../state/editor
import ../state/hand
import ../state/keyboard
import ../state/knife
import ../state/toolbox
import ./cards { Cards }
import ./dots { Dots }
import ./glass { Blades, Gilding, Panes }
import ./trial { Ends, TriedLine }

pub view Stage() {
  <div class="stage">
    <div class="window">
      <div id="view" class="view" class.scrolls={display.scrolls}><RoseWindow/></div>
      if editor.town.crowd.size() == 0 and display.layout == :whole {
        <p class="invitation">
          "Nobody lives here yet. Pick Cats or Dogs, then click or drag on the glass."
        </p>
      }
    </div>
    <p id="chosen-dot" class="sr-only" aria-live="polite">{describe_chosen()}</p>
    <Legend/>
  </div>
}

view RoseWindow() {
  <svg
    id="map"
    class="map tool-{toolbox.tool.name} layout-{display.layout.name} rounds-{editor.rounds}"
    class.in-stroke={editor.is_in_stroke}
    viewBox="{-extent.half} {-extent.half} {extent.size} {display.height}"
    role="application"
    tabindex="0"
    aria-label="The map"
    aria-describedby="chosen-dot"
    on.pointerdown={hand.press(event)}
    on.pointermove={hand.drag(event)}
    on.pointerup={hand.release(event)}
    on.pointercancel={hand.interrupt(event)}
    on.keydown={keyboard.press(event)}
    on.keyup={editor.end_run()}
  >
    <Textures/>
    <Frame/>
    if display.layout == :lined_up { <Cards/> }

    // Gold covers the lead of the whole window. On a loose shard it would cover a hairline's only
    // color, so there it's a rim that shows from underneath.
    <Gilding class="under"/>
    <g class="panes"><Panes/></g>
    <Gilding class="over"/>
    if display.layout == :whole and not knife.is_out { <Blades/> }
    if knife.line is some(line) { <TriedLine line={line}/> }
    <Dots/>
    if knife.attempt is some(attempt) { <Ends attempt={attempt}/> }
  </svg>
}

view Legend() {
  <p class="legend">
    <svg viewBox="-21 -21 56 42" aria-hidden="true" class="cat">
      <Drop pointer={Pointer { degrees: 0.0, is_exactly_on: true }} tint={:ruby}/>
      <Face kind={:cat}/>
    </svg>
    "A dot on a line points to the shard that gets it. A white rim means exactly on."
    if display.scrolls {
      <span class="more">"Scroll the cards to see all {editor.window.shards.size}."</span>
    }
  </p>
}

fn describe_chosen() -> Text {
  if knife.is_out {
    laid = knife.attempt else return "There's no line yet."
    end = laid.ends[laid.moving]
    return "The line's {if laid.moving == 0 { "first" } else { "second" }} end is at {end.x}, {-end.y}."
  }

  dot = editor.chosen else return "There are no dots."
  "The chosen dot is a {editor.town.kind_of(dot.id).singular} at {dot.x}, {-dot.y}."
}
