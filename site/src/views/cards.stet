// The cards behind the line-up, which say what each shard holds.
import ../picture/outline { within }
import ../picture/tints { tint_of }
import ../rules/plane { Kind }
import ../rules/shard { Shard }
import ../state/display
import ../state/editor

pub view Cards() {
  <g class="cards" font-size={display.cards.large_type()}>
    for index, part in editor.window.shards key index {
      top = display.cards.top_of(index)
      size = display.cards.card
      <g class="share" transform="translate({top.x} {top.y})">
        <rect x={3.0 - size.x / 2.0} y="3" width={size.x - 6.0} height={size.y - 6.0} rx="12"/>
        <text class="name" y={display.cards.name_caption()}>{tint_of(part.edges).name}</text>
        <text class="area" font-size={display.cards.small_type()} y={display.cards.area_caption()}>
          "{percent_of_map(part)} of map"
        </text>
        for kind in Kind.all {
          <text class="holds {kind.name}" y={display.cards.caption(kind)}>
            {part.crowd.of_kind(kind).size.with_noun(kind.singular, kind.plural)}
          </text>
        }
      </g>
    }
  </g>
}

// Each shard is scaled to fit its card, so this gives its real size.
fn percent_of_map(part: Shard) -> Text {
  percent = 100.0 * within(part.edges).area() / within([]).area()
  if percent < 0.95 { "{percent.abs().to_fixed(1)}%" } else { "{percent.to_fixed(0)}%" }
}
