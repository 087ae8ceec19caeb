// What the picture shows of the window: its cuts, its dots and their drops, the grid, and which
// shards are too thin to see.
import ../picture/hidden { hidden_tints }
import ../picture/tints { Tint }
import ../picture/tokens { Token, tokens_of }
import ../rules/line { Line }
import ../rules/plane { Cut }
import ../rules/shard { Shard }
import ./display
import ./editor
import ./knife
import ./spinner

// How a piece of the last round looks: with its cut, with a try in place of that, or in one.
type Look = cut | tried(Line) | uncut

// The knife hides the page's cuts, but not the kept ones. The panes and the dots both go by this.
fn look_of(piece: Int) -> Look {
  if not knife.is_out { return :cut }
  if piece == spinner.watched and knife.line is some(line) { return :tried(line) }
  if editor.window.splits[piece].is_kept { :cut } else { :uncut }
}

// Where a piece's glass is divided. While a blade is turning, that's wherever it has got to.
pub fn cut_of(piece: Int) -> Cut? {
  match look_of(piece) {
    :cut => spinner.blades[piece]?.cut else editor.window.splits[piece].cut
    :tried(line) => line.cut()
    :uncut => none
  }
}

// The shards that the dots are drawn in, and for each, which piece of the last round it's from.
// They're the window's own shards, except under the knife.
data Parts { shards: List<Shard> = [], pieces: List<Int> = [] }

live parts = parts_shown()

// A piece whose cut isn't shown stays in one, so that not even a drop's tint gives that cut away.
// So does one with a try, where a kept cut's drops would point the wrong way.
fn parts_shown() -> Parts {
  var found = Parts {}
  for piece, split in editor.window.splits {
    if look_of(piece) is :cut {
      found.shards.extend([split.behind, split.ahead])
      found.pieces.extend([piece, piece])
    } else {
      found.shards.push(split.piece)
      found.pieces.push(piece)
    }
  }

  found
}

// A token's `shard` is an index into the parts.
pub live tokens = tokens_of(@parts.shards)

pub live tokens_with_drops: List<Token> = @tokens.filter(
  token => not token.pointers.is_empty() and spinner.shows_drops[@parts.pieces[token.shard]]
)

live hidden_in_whole = hidden_tints(@parts.shards, @tokens)

// The shards that the note names.
pub live too_thin: List<Tint> = if display.stays_whole { @hidden_in_whole } else { [] }

pub live has_grid =
  display.chosen == :whole and editor.town.crowd.size() > 0 and editor.town.is_snapped()
