// The knife, with which someone hunts for a cut of their own. A try is no part of the map until
// it's kept.
import ../map/ends { distance, end_at, next_dot, nudged }
import ../map/point { Point }
import ../picture/outline { within }
import ../rules/line { End, Line }
import ../rules/plane { Dot }
import ./editor
import ./spinner
import ./toolbox

// `moving` is the end that a drag or the keys move. The two can be equal for a while.
pub data Try { ends: [End; 2], moving: Int where 0 <= it <= 1 }

// `before` is what a canceled drag goes back to.
data Drag { before: Try? }

pub var attempt: Try? = none
var drag: Drag? = none

pub live is_out = toolbox.tool == :knife
pub live is_in_drag = @drag is not none

// The piece that it cuts.
live piece = spinner.watched_split.piece
live dots: List<Dot> = @piece.crowd.cats + @piece.crowd.dogs
live ids = Set.of(@dots.map(dot => dot.id))

pub live line: Line? = line_of(@attempt)
pub live is_fair = @line is some(line) and line.is_fair(@piece.crowd)

fn line_of(attempt: Try?) -> Line? {
  [from, to] = (try attempt).ends
  if from == to { none } else { Line { from, to } }
}

pub fn dims(id: Int) -> Bool { @is_out and not @ids.has(id) }

// Takes hold of an end that's in reach, or else begins a new try.
pub fn begin_drag(spot: Point, reach: F64) {
  @drag = Drag { before: @attempt }
  if edit @attempt is some(laid) {
    nearer = Int(distance(laid.ends[1], spot) <= distance(laid.ends[0], spot))
    if distance(laid.ends[nearer], spot) <= reach {
      laid.moving = nearer
      return
    }
  }

  @attempt = begin_at(spot, reach)
}

pub fn drag_to(spot: Point, reach: F64) {
  end = end_at(spot, @dots, reach)
  if edit @attempt is some(laid) { laid.ends[laid.moving] = end }
}

pub fn end_drag() {
  @drag = none
  if @line is none { @attempt = none }
}

pub fn cancel_drag() { @attempt = (@drag.take() else return).before }

pub fn nudge(step: Point) {
  move_end(end => nudged(end, step, @dots, toolbox.least_reach))
}

pub fn hop(is_forward: Bool) { move_end(end => next_dot(end, @dots, is_forward) else end) }

// With no try yet, the keys begin with both ends in the middle of the piece.
fn move_end(to: fn(End) -> End) {
  var laid = @attempt else begin_at(within(@piece.edges).center(), toolbox.least_reach)
  laid.ends[laid.moving] = to(laid.ends[laid.moving])
  @attempt = laid
}

fn begin_at(spot: Point, reach: F64) -> Try {
  start = end_at(spot, @dots, reach)
  Try { ends: [start, start], moving: 1 }
}

pub fn change_ends() {
  if edit @attempt is some(laid) { laid.moving = 1 - laid.moving }
}

pub fn keep() {
  if @line is some(line) and @is_fair {
    editor.keep(spinner.watched_slot, line)
    drop_try()
  }
}

pub fn drop_try() {
  @attempt = none
  @drag = none
}

task follow_piece {
  run while @is_out
  restart on @piece

  drop_try()
}
