// What a mouse, a pen or a finger does to the map.
import widgets/toasts
import ../map/point { Point }
import ../map/town
import ../rules/plane { Kind }
import ./display
import ./editor
import ./knife

// A dot can be picked up from this far away, in the map's units, or from a fingertip's width.
pub const least_reach = 22.0
const fingertip_pixels = 22.0

// A press with Erase is a tap until the pointer has been further than this from where it began.
const slip_pixels = 10.0

// Painting leaves this much room between a new dot and the others.
const paint_spacing = 38.0

pub table Tool | label: Str {
  move         | "Move"
  knife        | "Knife"
  cats         | "Cats"
  dogs         | "Dogs"
  erase        | "Erase"
}

// `grip` is the step from the pointer to the dot, so that the dot doesn't jump when it's picked up.
// `pressed_at` is a place on the screen.
type Job = carry(id: Int, grip: Point) | paint(Kind) | erase_one(pressed_at: Point) | erase_along
data Gesture { pointer: Int, job: Job }

pub var tool = Tool.move
var gesture: Gesture? = none

// The finger or pen that's down on a line-up, which may yet turn out to be scrolling it.
var tapping: Int? = none

// Whatever ends the editor's stroke, such as Undo, ends the gesture too.
live active: Gesture? = if editor.is_in_stroke { @gesture } else { none }

pub live held: Int? = if @active?.job is some(:carry(id, _)) { id } else { none }

pub fn choose(chosen: Tool) {
  if chosen != :knife { knife.drop_try() }
  @tool = chosen
  display.choose(:whole)
}

pub fn press(event: PointerEvent) {
  is_second_finger = @active is some(current) and current.pointer != event.id
  if event.button != 0 or is_second_finger { return }

  if display.scrolls and (event.touch or event.pen) {
    @tapping = event.id
    return
  }

  // Dots can only be changed where they live, so a press on loose shards just gathers them.
  if display.layout != :whole { return display.choose(:whole) }
  if knife.is_out { return knife.press(event.id, spot_of(event), reach(event)) }
  job = job_at(event) else return
  display.choose(:whole)
  editor.begin_stroke()
  @gesture = Gesture { pointer: event.id, job }
  match job {
    :carry(id, _) => editor.choose(id)
    :paint(kind) => add_dot(kind, spot_of(event))
    :erase_one(_) | :erase_along => erase_at(event)
  }
}

pub fn drag(event: PointerEvent) {
  if knife.is_out { return knife.drag(event.id, spot_of(event), reach(event)) }
  current = @active else return
  if current.pointer != event.id { return }
  match current.job {
    :carry(id, grip) => editor.move(id, spot_of(event) + grip)
    :paint(kind) => paint_at(kind, spot_of(event))
    :erase_one(pressed_at) => {
      if (on_screen(event) - pressed_at).length() <= slip_pixels { return }
      @gesture = Gesture { pointer: event.id, job: :erase_along }
      erase_at(event)
    }
    :erase_along => erase_at(event)
  }
}

pub fn release(event: PointerEvent) {
  if @tapping.take() == event.id { display.choose(:whole) }
  knife.release(event.id)
  if @active?.pointer == event.id { editor.end_stroke() }
}

pub fn interrupt(event: PointerEvent) {
  @tapping = none
  knife.interrupt(event.id)
  if @active?.pointer == event.id { editor.cancel_stroke() }
}

pub fn add_dot(kind: Kind, spot: Point) {
  if editor.add(kind, spot) is some(id) { return editor.choose(id) }
  toasts.show("There's no room for more than {town.most_of_a_kind} {kind.plural}.")
}

fn job_at(event: PointerEvent) -> Job? {
  spot = spot_of(event)
  is_on_map = spot.length() <= F64(town.radius + town.spacing)
  match @tool {
    :move => {
      dot = try editor.town.nearest(spot, reach(event))
      :carry(dot.id, point.of_dot(dot) - spot)
    }
    :knife => none
    :cats => if is_on_map { :paint(:cat) } else { none }
    :dogs => if is_on_map { :paint(:dog) } else { none }
    :erase => :erase_one(on_screen(event))
  }
}

fn paint_at(kind: Kind, spot: Point) {
  is_clear = editor.town.nearest(spot, paint_spacing) is none
  if is_clear and spot.length() <= F64(town.radius) { editor.add(kind, spot) }
}

fn erase_at(event: PointerEvent) {
  if editor.town.nearest(spot_of(event), reach(event)) is some(dot) { editor.remove(dot.id) }
}

// The picture is 1,000 units square, and is drawn at any size.
fn spot_of(event: PointerEvent) -> Point {
  Point { x: event.x, y: event.y } * (1000.0 / event.width) - Point { x: 500.0, y: 500.0 }
}

fn on_screen(event: PointerEvent) -> Point { Point { x: event.client_x, y: event.client_y } }

fn reach(event: PointerEvent) -> F64 {
  if event.touch { max(least_reach, fingertip_pixels * 1000.0 / event.width) } else { least_reach }
}
