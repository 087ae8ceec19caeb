// What the keys do to the map while it has the focus.
import ../map/point { Point }
import ../rules/plane { Kind }
import ./display
import ./editor
import ./hand
import ./knife

const short_step = 8.0
const long_step = 50.0
const scroll_pixels = 40.0

type Change = add(Kind) | remove | nudge(Point)

// What a key asks for. The knife and the dots each answer only some of these.
type Request = change(Change) | hop(is_forward: Bool) | change_ends | keep | other

// Dots can only be changed where they live. So a key that goes down on loose shards changes none,
// even if it's held until they're gathered.
var began_on_loose_shards = false

pub fn press(event: KeyEvent) {
  if event.ctrl or event.meta or event.alt { return }
  request = request_of(event)
  is_answered = if knife.is_out { work_knife(request) } else { work_dots(request, event.repeat) }
  if is_answered { event.prevent_default() }
}

fn request_of(event: KeyEvent) -> Request {
  length = if event.shift { long_step } else { short_step }
  match event.key.lower_ascii() {
    "arrowleft" => :change(:nudge(Point { x: -length }))
    "arrowright" => :change(:nudge(Point { x: length }))
    "arrowup" => :change(:nudge(Point { y: -length }))
    "arrowdown" => :change(:nudge(Point { y: length }))
    "c" => :change(:add(:cat))
    "d" => :change(:add(:dog))
    "delete" | "backspace" => :change(:remove)
    "n" => :hop(true)
    "p" => :hop(false)
    " " => :change_ends
    "enter" => :keep
    else => :other
  }
}

fn work_knife(request: Request) -> Bool {
  match request {
    :change(:nudge(step)) => knife.nudge(step)
    :hop(is_forward) => knife.hop(is_forward)
    :change_ends => knife.change_ends()
    :keep => knife.keep()
    else => return false
  }

  true
}

fn work_dots(request: Request, is_repeat: Bool) -> Bool {
  // A key that's held down is one step to undo.
  if not is_repeat { editor.end_run() }
  match request {
    :change(change) => change_dots(change, is_repeat)
    :hop(is_forward) => choose_next(is_forward)
    else => return false
  }

  scroll_or_gather(request)
  true
}

fn change_dots(change: Change, is_repeat: Bool) {
  @began_on_loose_shards = display.layout != :whole or (is_repeat and @began_on_loose_shards)
  if not @began_on_loose_shards { editor.stroke_in_run(() => make(change)) }
}

fn make(change: Change) {
  match change {
    :add(kind) => hand.add_dot(kind, editor.chosen.map(point.of_dot) else Point {})
    :remove => if editor.chosen is some(dot) { editor.remove(dot.id) }
    :nudge(step) => if editor.chosen is some(dot) { editor.move(dot.id, point.of_dot(dot) + step) }
  }
}

fn choose_next(is_forward: Bool) {
  ids = editor.town.dots().map(dot => dot.id).sorted()
  at = ids.find((editor.chosen else return).id) else return
  editor.choose(ids[(if is_forward { at + 1 } else { at - 1 }).floor_mod(ids.size)])
}

fn scroll_or_gather(request: Request) {
  if display.scrolls and request is :change(:nudge(step)) and step.y != 0.0 {
    display.scroll_cards(if step.y < 0.0 { -scroll_pixels } else { scroll_pixels })
  } else {
    display.choose(:whole)
  }
}
