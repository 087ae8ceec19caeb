// How the shards are laid out, and where that puts each shard and dot.
import browser
import page
import ../map/point { Point }
import ../picture/drift { drifted }
import ../picture/extent
import ../picture/lineup { Lineup }
import ../picture/outline { within }
import ../picture/placement { Placement }
import ../picture/tokens { Token }
import ../rules/shard { Shard }
import ./editor
import ./spinner

pub table Layout | label: Str {
  whole          | "Whole"
  apart          | "Apart"
  lined_up       | "Lined up"
}

pub var chosen = Layout.whole

// The window closes up while a blade turns, and opens again afterward.
pub live layout = if spinner.turning_count > 0 { Layout.whole } else { @chosen }

// Closing up for a search is only for a moment, but a blade that's turned by hand keeps it closed.
pub live stays_whole = @chosen == :whole or (@layout == :whole and not spinner.replay.running)

// How wide the picture is on the screen.
var pixels = extent.size

task measure {
  run while @chosen == :lined_up

  await page.watch_rect("#map", box => {
    if box is some(drawn) and drawn.width > 0.0 { @pixels = drawn.width }
  })
}

pub live cards = Lineup(editor.window.shards, @pixels)
pub live height = if @layout == :lined_up { @cards.height } else { extent.size }
pub live scrolls = @layout == :lined_up and @cards.scrolls()

pub live placements = place_shards(editor.window.shards)

pub fn choose(wanted: Layout) {
  editor.end_stroke()
  spinner.rest()
  @chosen = wanted
}

pub fn scroll_cards(by_pixels: F64) {
  if browser.document.get_element_by_id("view") is some(box) { box.scroll_by(0, by_pixels) }
}

fn place_shards(shards: [Shard]) -> List<Placement> {
  match @layout {
    :whole => shards.map(_ => Placement {})
    :apart => drifted(shards)
    :lined_up => List.filled_by(shards.size, i => @cards.place_glass(i, within(shards[i].edges)))
  }
}

// The knife is only out in Whole, so in the other layouts a token's `shard` is one of the window's.
pub fn place_token(token: Token) -> Placement {
  if @layout == :lined_up {
    return Placement {
      shift: @cards.seat(token.shard, token.kind, token.rank),
      scale: 0.9 * @cards.zoom,
    }
  }

  if @layout == :whole { return Placement { shift: point.of_dot(token.dot) } }

  // A dot shrinks with its shard, or it would crowd its neighbors.
  shard = @placements[token.shard]
  Placement { shift: shard.apply(point.of_dot(token.dot)), scale: shard.scale }
}
