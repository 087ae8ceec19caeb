// The map, with its kept cuts, and how often it's cut. All else on the page is worked out from
// these.
import extra/undo { History }
import ../map/link
import ../map/point { Point }
import ../map/scenes { Scene }
import ../map/town { Town }
import ../rules/line { Line, Slot }
import ../rules/mosaic { Rounds, cut_up, rounds_possible }
import ../rules/plane { Dot, Kind }

pub const first_town = Scene.lopsided.town()

pub var town = first_town

// This is kept when there are too few dots for it, so the cuts come back when the dots do.
var rounds_wanted: Rounds = 1

var history = History<Town>.new(max_steps: 200)

// A stroke is a series of changes that Undo takes back as one, such as a drag.
var before_stroke: Town? = none

// A held key makes a run of strokes, which share a step. This is true while that's the newest one.
var run_has_step = false

var chosen_id = 0

// The dot that the keys act on. If it's removed, the next one takes over.
pub live chosen: Dot? = @town.dots().min_by(dot => (dot.id < @chosen_id, dot.id))

pub live rounds: Rounds = min(@rounds_wanted, rounds_possible(@town.crowd.size()))
pub live can_cut = @rounds < rounds_possible(@town.crowd.size())
pub live window = cut_up(@town.crowd, @rounds, kept: @town.kept)
pub live is_in_stroke = @before_stroke is not none
pub live can_undo = @history.can_undo()
pub live can_redo = @history.can_redo()

// Sets where the page begins, which isn't a step to undo.
pub fn start_with(take linked: Town, linked_rounds: Rounds) {
  @town = linked
  @rounds_wanted = linked_rounds
  @chosen_id = 0
}

// Begins again from another link. That's a step to undo if it changes the map, whatever the ids.
pub fn return_to(take linked: Town, linked_rounds: Rounds) {
  end_stroke()
  if link.write(linked) != link.write(@town) { replace_town(linked) }
  start_with(linked, linked_rounds)
}

pub fn cut_again() {
  if @can_cut { @rounds_wanted = @rounds + 1 }
}

pub fn mend() {
  if @rounds > 1 { @rounds_wanted = @rounds - 1 }
}

pub fn choose(id: Int) { @chosen_id = id }

pub fn begin_stroke() {
  end_stroke()
  @before_stroke = @town
}

pub fn end_stroke() {
  before = @before_stroke.take() else return
  if before == @town { return }
  @history.record(before)
  end_run()
}

// Makes a whole stroke at once, which is a step of its own.
fn stroke(change: fn()) {
  begin_stroke()
  change()
  end_stroke()
}

// The same, for a stroke that shares its step with the rest of a run.
pub fn stroke_in_run(change: fn()) {
  begin_stroke()
  change()
  before = @before_stroke.take() else return
  if before == @town or @run_has_step { return }
  @history.record(before)
  @run_has_step = true
}

pub fn end_run() { @run_has_step = false }

pub fn cancel_stroke() { @town = @before_stroke.take() else return }

// These three are for use within a stroke.
pub fn add(kind: Kind, spot: Point) -> ignorable Int? { @town.add(kind, spot) }
pub fn move(id: Int, spot: Point) { @town.move(id, spot) }
pub fn remove(id: Int) { @town.remove(id) }

pub fn keep(slot: Slot, line: Line) { stroke(() => @town.keep(slot, line)) }
pub fn forget(slot: Slot) { stroke(() => @town.forget(slot)) }
pub fn snap() { stroke(() => @town.snap()) }

pub fn replace_town(new_town: Town) {
  stroke(() => { @town = new_town })
}

pub fn undo() {
  end_stroke()
  end_run()
  @history.undo(edit @town)
}

pub fn redo() {
  end_stroke()
  end_run()
  @history.redo(edit @town)
}
