// Where the blades are. The cuts are always known already, so this only changes what's shown.
import ../picture/swing { Swing, blade_at }
import ../rules/blade { Blade }
import ./editor

type Motion = at_rest | searching(seconds: F64)

var motion = Motion.at_rest

live swings = editor.window.splits.map(split => Swing(split))

// For each cut of the last round, how far its blade has turned, or none if it's on its cut.
pub live turns: List<F64?> = match @motion {
  :at_rest => editor.window.splits.map(_ => none)
  :searching(seconds) => @swings.map(swing => swing.turn_at(seconds))
}

pub live blades: List<Blade?> =
  List.filled_by(@turns.size, i => @turns[i].map(turn => blade_at(editor.window.splits[i], turn)))

pub live turning_count = @turns.count(turn => turn is not none)

pub action replay() {
  restart if running

  var seconds = 0.0
  @motion = :searching(seconds)
  var last_frame = await Window.next_frame()
  while @turning_count > 0 {
    now = await Window.next_frame()

    // A hidden tab gets no frames, so a long gap counts as a short one.
    seconds += min(now - last_frame, 100.0) / 1000.0
    last_frame = now
    @motion = :searching(seconds)
  }

  @motion = :at_rest
}

// Shows the search for cuts that are new, unless the person has asked for less motion.
pub fn show_search() {
  if Window.matches_media("(prefers-reduced-motion: reduce)") { rest() } else { replay() }
}

pub fn rest() {
  replay.stop()
  @motion = :at_rest
}
