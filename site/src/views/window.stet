// The picture: the glass, and the dots on it.
import ../picture/artwork { Face, Frame, Textures }
import ../picture/panes { Glass, pane_within }
import ../rules/plane { Kind }
import ../state/editor

pub view RoseWindow() {
  <svg id="map" class="map" viewBox="-500 -500 1000 1000" role="img" aria-label="The map">
    <Textures/>
    <Frame/>
    for i, part in editor.window.shards key i {
      <g class="pane"><Glass pane={pane_within(part.edges)}/></g>
    }
    for kind in Kind.all {
      for dot in editor.town.crowd.of_kind(kind) {
        <g class="dot {kind.name}" transform="translate({dot.x} {dot.y})"><Face kind={kind}/></g>
      }
    }
  </svg>
}
