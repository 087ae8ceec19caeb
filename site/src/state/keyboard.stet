// What the keys do to the map while it has the focus.
import ../map/point { Point }
import ../rules/plane { Dot, Kind }
import ./display
import ./editor
import ./hand

const short_step = 8.0
const long_step = 50.0

var chosen_id = 0

// The dot that the keys act on. If it's removed, the next one takes over.
pub live chosen: Dot? = editor.town.dots().min_by(dot => (dot.id < @chosen_id, dot.id))

pub fn press(event: KeyEvent) {
  if event.ctrl or event.meta or event.alt { return }
  match event.key.lower_ascii() {
    "arrowleft" => nudge(Point { x: -1.0 }, event)
    "arrowright" => nudge(Point { x: 1.0 }, event)
    "arrowup" => nudge(Point { y: -1.0 }, event)
    "arrowdown" => nudge(Point { y: 1.0 }, event)
    "n" => choose_next(1)
    "p" => choose_next(-1)
    "c" => add(:cat)
    "d" => add(:dog)
    "delete" | "backspace" => remove()
    else => return
  }

  event.prevent_default()
  display.choose(:whole)
}

fn nudge(direction: Point, event: KeyEvent) {
  dot = @chosen else return

  // A key that's held down is one step to undo, which its first press has recorded.
  if not event.repeat { editor.begin_stroke() }
  editor.move(
    dot.id,
    point.of_dot(dot) + direction * if event.shift { long_step } else { short_step },
  )
  editor.end_stroke()
}

fn choose_next(step: Int) {
  ids = editor.town.dots().map(dot => dot.id).sorted()
  at = ids.find((@chosen else return).id) else return
  @chosen_id = ids[(at + step).floor_mod(ids.size)]
}

fn add(kind: Kind) {
  editor.begin_stroke()
  @chosen_id = hand.add_dot(kind, @chosen.map(point.of_dot) else Point {}) else @chosen_id
  editor.end_stroke()
}

fn remove() {
  dot = @chosen else return
  editor.begin_stroke()
  editor.remove(dot.id)
  editor.end_stroke()
}
