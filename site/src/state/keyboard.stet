// What the keys do to the map while it has the focus.
import ../map/point { Point }
import ../rules/plane { Kind }
import ./display
import ./editor
import ./hand
import ./knife

const short_step = 8.0
const long_step = 50.0
const scroll_pixels = 40.0

type Change = add(Kind) | remove | nudge(Point)

// Dots can only be changed where they live. So a key that goes down on loose shards changes none,
// even if it's held until they're gathered.
var began_on_loose_shards = false

pub fn press(event: KeyEvent) {
  if event.ctrl or event.meta or event.alt { return }

  if knife.is_out { return press_with_knife(event) }

  // A key that's held down is one step to undo.
  if not event.repeat { editor.end_run() }
  match event.key.lower_ascii() {
    "n" => choose_next(1)
    "p" => choose_next(-1)
    else => {
      change = change_of(event) else return
      @began_on_loose_shards = display.layout != :whole or (event.repeat and @began_on_loose_shards)
      if not @began_on_loose_shards { make(change) }
    }
  }

  event.prevent_default()
  match event.key {
    "ArrowUp" if display.scrolls => display.scroll_cards(-scroll_pixels)
    "ArrowDown" if display.scrolls => display.scroll_cards(scroll_pixels)
    else => display.choose(:whole)
  }
}

fn change_of(event: KeyEvent) -> Change? {
  match event.key.lower_ascii() {
    "c" => :add(:cat)
    "d" => :add(:dog)
    "delete" | "backspace" => :remove
    else => :nudge(try step_of(event))
  }
}

fn make(change: Change) {
  match change {
    :add(kind) => add(kind)
    :remove => remove()
    :nudge(step) => nudge(step)
  }
}

fn press_with_knife(event: KeyEvent) {
  match event.key.lower_ascii() {
    "n" => knife.hop(true)
    "p" => knife.hop(false)
    " " => knife.change_ends()
    "enter" => knife.keep()
    else => knife.nudge(step_of(event) else return)
  }

  event.prevent_default()
}

// This is none unless the key is an arrow.
fn step_of(event: KeyEvent) -> Point? {
  length = if event.shift { long_step } else { short_step }
  match event.key {
    "ArrowLeft" => Point { x: -length }
    "ArrowRight" => Point { x: length }
    "ArrowUp" => Point { y: -length }
    "ArrowDown" => Point { y: length }
    else => none
  }
}

fn nudge(step: Point) {
  dot = editor.chosen else return
  editor.begin_stroke()
  editor.move(dot.id, point.of_dot(dot) + step)
  editor.end_stroke_in_run()
}

fn choose_next(step: Int) {
  ids = editor.town.dots().map(dot => dot.id).sorted()
  at = ids.find((editor.chosen else return).id) else return
  editor.choose(ids[(at + step).floor_mod(ids.size)])
}

fn add(kind: Kind) {
  editor.begin_stroke()
  hand.add_dot(kind, editor.chosen.map(point.of_dot) else Point {})
  editor.end_stroke_in_run()
}

fn remove() {
  dot = editor.chosen else return
  editor.begin_stroke()
  editor.remove(dot.id)
  editor.end_stroke_in_run()
}
