// What a mouse, a pen or a finger does to the map. No other file knows which of them is down.
import widgets/toasts
import ../map/point { Point }
import ../map/town
import ../picture/extent
import ../rules/plane { Kind }
import ./display
import ./editor
import ./knife
import ./toolbox

// A finger reaches a dot from this far away on the screen, if that's further than a mouse does.
const fingertip_pixels = 22.0

// A press with Erase is a tap until the pointer has been further than this from where it began.
const slip_pixels = 10.0

// Painting leaves this much room between a new dot and the others.
const paint_spacing = 38.0

// What a drag does. `offset` is the step from the pointer to the dot, so that the dot doesn't jump
// when it's picked up. `pressed_at` is a place on the screen.
type Job =
  | carry(id: Int, offset: Point)
  | move_end
  | paint(Kind)
  | erase_one(pressed_at: Point)
  | erase_along

// A finger or a pen on a tall line-up has no job, since it's either tapping or scrolling.
data Press { pointer: Int, job: Job? }

// The pointers that are down. Only the newest can be dragging.
var presses = List<Press>()

// Whatever ends the editor's stroke or the knife's drag, such as Escape, ends the job too.
live job: Job? = if editor.is_in_stroke or knife.is_in_drag { @presses.last()?.job } else { none }

pub live held: Int? = if @job is some(:carry(id, _)) { id } else { none }

pub fn press(event: PointerEvent) {
  is_second_finger = @job is not none and job_of(event) is none
  if event.button != 0 or is_second_finger { return }
  if display.layout == :whole { press_map(event) } else { press_loose_shards(event) }
}

pub fn drag(event: PointerEvent) {
  match job_of(event) else return {
    :carry(id, offset) => editor.move(id, spot_of(event) + offset)
    :move_end => knife.drag_to(spot_of(event), reach(event))
    :paint(kind) => paint_at(kind, spot_of(event))
    :erase_one(pressed_at) => {
      if (on_screen(event) - pressed_at).length() <= slip_pixels { return }
      assign(event, :erase_along)
      erase_at(event)
    }
    :erase_along => erase_at(event)
  }
}

pub fn release(event: PointerEvent) {
  is_tap = @presses.last_where(down => down.job is none)?.pointer == event.id
  if is_tap { display.choose(:whole) }
  match job_of(event) {
    some(:move_end) => knife.end_drag()
    some(_) => editor.end_stroke()
    none => {}
  }

  lift(event)
}

pub fn interrupt(event: PointerEvent) {
  match job_of(event) {
    some(:move_end) => knife.cancel_drag()
    some(_) => editor.cancel_stroke()
    none => {}
  }

  lift(event)
}

pub fn add_dot(kind: Kind, spot: Point) {
  if editor.add(kind, spot) is some(id) { return editor.choose(id) }
  toasts.show("There's no room for more than {town.most_of_a_kind} {kind.plural}.")
}

fn job_of(event: PointerEvent) -> Job? {
  if @presses.last()?.pointer == event.id { @job } else { none }
}

fn assign(event: PointerEvent, job: Job?) {
  @presses.retain(down => down.pointer != event.id)
  @presses.push(Press { pointer: event.id, job })
}

// Once any pointer has gone, those that are left on a line-up aren't tapping it.
fn lift(event: PointerEvent) {
  @presses.retain(down => down.pointer != event.id and down.job is not none)
}

// Dots can only be changed where they live, so a press on loose shards just gathers them. One that
// may be about to scroll them waits for its release.
fn press_loose_shards(event: PointerEvent) {
  may_scroll = display.scrolls and (event.touch or event.pen)
  if may_scroll { assign(event, none) } else { display.choose(:whole) }
}

fn press_map(event: PointerEvent) {
  match toolbox.tool {
    :move => begin_carrying(event)
    :knife => begin_cutting(event)
    :cats => begin_painting(event, :cat)
    :dogs => begin_painting(event, :dog)
    :erase => begin_erasing(event)
  }
}

fn begin_carrying(event: PointerEvent) {
  dot = editor.town.nearest(spot_of(event), reach(event)) else return
  begin_stroke(event, :carry(dot.id, point.of_dot(dot) - spot_of(event)))
  editor.choose(dot.id)
}

fn begin_cutting(event: PointerEvent) {
  assign(event, :move_end)
  knife.begin_drag(spot_of(event), reach(event))
}

fn begin_painting(event: PointerEvent, kind: Kind) {
  if spot_of(event).length() <= F64(town.radius + town.spacing) {
    begin_stroke(event, :paint(kind))
    add_dot(kind, spot_of(event))
  }
}

fn begin_erasing(event: PointerEvent) {
  begin_stroke(event, :erase_one(on_screen(event)))
  erase_at(event)
}

// The window may be closed only because a blade is turning. This rests that, and keeps it closed.
fn begin_stroke(event: PointerEvent, job: Job) {
  display.choose(:whole)
  editor.begin_stroke()
  assign(event, job)
}

fn paint_at(kind: Kind, spot: Point) {
  is_clear = editor.town.nearest(spot, paint_spacing) is none
  if is_clear and spot.length() <= F64(town.radius) { editor.add(kind, spot) }
}

fn erase_at(event: PointerEvent) {
  if editor.town.nearest(spot_of(event), reach(event)) is some(dot) { editor.remove(dot.id) }
}

fn spot_of(event: PointerEvent) -> Point {
  from_corner = Point { x: event.x, y: event.y } * (extent.size / event.width)
  from_corner - Point { x: extent.half, y: extent.half }
}

fn on_screen(event: PointerEvent) -> Point { Point { x: event.client_x, y: event.client_y } }

fn reach(event: PointerEvent) -> F64 {
  if event.touch {
    max(toolbox.least_reach, fingertip_pixels * extent.size / event.width)
  } else {
    toolbox.least_reach
  }
}
