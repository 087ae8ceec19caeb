// Where the blades are. The cuts are always known already, so this only changes what's shown.
import ../picture/swing { Swing, blade_at, chart_start, turn_to }
import ../rules/blade { Blade }
import ../rules/mosaic { slot_of }
import ./editor

type Motion = at_rest | searching(seconds: F64) | by_hand(turn: F64)

var motion = Motion.at_rest

var chosen_piece = 0

// The cut that the panel follows, and the only one that can be turned by hand.
pub live watched = if @chosen_piece < editor.window.splits.size { @chosen_piece } else { 0 }

live swings = editor.window.splits.map(split => Swing(split))

// For each cut of the last round, how far its blade has turned, or none if it's on its cut.
pub live turns: List<F64?> = List.filled_by(editor.window.splits.size, i => turn_of(i))

fn turn_of(piece: Int) -> F64? {
  if editor.window.splits[piece].is_kept { return none }
  match @motion {
    :at_rest => none
    :searching(seconds) => @swings[piece].turn_at(seconds)
    :by_hand(turn) => if piece == @watched { turn } else { none }
  }
}

// How many cuts of the last round are the page's, and so have a search to show.
pub live search_count = editor.window.splits.count(split => not split.is_kept)

pub live blades: List<Blade?> =
  List.filled_by(@turns.size, i => @turns[i].map(turn => blade_at(editor.window.splits[i], turn)))

pub live turning_count = @turns.count(turn => turn is not none)

// For each piece, whether its dots show which side they're on. A search hides them all to its end.
pub live shows_drops: List<Bool> =
  @turns.map(turn => if @motion is :searching(_) { @turning_count == 0 } else { turn is none })

pub live watched_split = editor.window.splits[@watched]
pub live watched_slot = slot_of(@watched, editor.window.splits.size)

// These two are measured along the chart.
pub live found_turn = on_chart(turn_to(@watched_split, @watched_split.cut.facing))
pub live shown_turn = @turns[@watched].map(turn => on_chart(turn)) else @found_turn

// The search can stray past an end of a chart that has been moved.
fn on_chart(turn: F64) -> F64 { (turn - chart_start(@watched_split)).clamp(0.0, 180.0) }

// A whole number of degrees may never halve both, so the nearest one snaps to the real cut.
pub fn turn_by_hand(degrees: Int) {
  rest()
  if F64(degrees) != @found_turn.round() {
    @motion = :by_hand(chart_start(@watched_split) + F64(degrees))
  }
}

pub fn watch_first() { @chosen_piece = 0 }

pub fn watch_next(step: Int) {
  if @motion is :by_hand(_) { rest() }
  @chosen_piece = (@watched + step).floor_mod(editor.window.splits.size)
}

pub action replay() {
  restart if running

  if @search_count == 0 {
    @motion = :at_rest
    return
  }

  var seconds = 0.0
  @motion = :searching(seconds)
  var last_frame = await Window.next_frame()
  while @turning_count > 0 {
    now = await Window.next_frame()

    // A hidden tab gets no frames, so a long gap counts as a short one.
    seconds += min(now - last_frame, 100.0) / 1000.0
    last_frame = now
    @motion = :searching(seconds)
  }

  @motion = :at_rest
}

// Shows the search for cuts that are new, unless the person has asked for less motion.
pub fn show_search() {
  if Window.matches_media("(prefers-reduced-motion: reduce)") { rest() } else { replay() }
}

pub fn rest() {
  replay.stop()
  @motion = :at_rest
}
