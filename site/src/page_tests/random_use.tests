// Random use of the whole page, and random edits that are checked against a model.
import test_tabs { BrowserTab, css }
import ../map/point { Point }
import ../map/scenes { Scene }
import ../map/town { Town }
import ../rules/plane { Crowd, Dot, Kind }
import ./helpers/actions { click_at, drag_through, finish_search, open_settled }
import ./helpers/addresses { address_of, town_at }
import ./helpers/fair_picture { expect_fair }
import ./helpers/readings { is_pressed, settled_address }

with test_tabs

// The address is written from the town and not from the shards, so it shows up a lost dot.
fn crowd_in_address(tab: BrowserTab) -> Crowd { town_at(settled_address(tab)).crowd }

test "whatever someone does at random, the picture is fair once the blades come to rest" {
  set_time_limit(3m)
  tab = open_settled(address_of(Scene.odd.town(), 4))
  for _ in 0..25 {
    tab.run_random_steps(4)
    finish_search(tab)
    if tab.count(css("dialog")) > 0 { tab.click("Close") }
    if tab.is_visible("Back to the cut") { tab.click("Back to the cut") }

    // The knife hides the last round's cuts, so there's no judging them while it's out.
    if is_pressed(tab, "Knife") { tab.click("Move") }
    expect_fair(tab, crowd_in_address(tab))
  }
}

// Random steps seldom land on a dot, so these do. They keep to a grid, where many dots share a
// line.
type Block = Int where -2 <= it <= 2
type Pick = Int where 0 <= it < 4

type Step =
  | add(Kind, Block, Block)
  | drag(Kind, Pick, Block, Block)
  | erase(Kind, Pick)
  | undo
  | redo
  | cut
  | mend

type Steps = List<Step> where 4 <= it.size <= 10

data Model { now: Crowd, past: List<Crowd> = [], future: List<Crowd> = [] }

fn Model.change(edit self, kind: Kind, make_change: fn(edit List<Dot>)) {
  @past.push(@now)
  @future.clear()
  if kind == :cat { make_change(edit @now.cats) } else { make_change(edit @now.dogs) }
}

fn Model.dot_if_free(self, x: Block, y: Block) -> Dot? {
  placed = Dot { id: 0, x: 140 * x, y: 140 * y }
  if (@now.cats + @now.dogs).any(dot => dot.x == placed.x and dot.y == placed.y) {
    none
  } else {
    placed
  }
}

fn take_step(tab: BrowserTab, edit model: Model, step: Step) {
  match step {
    :add(kind, x, y) => {
      placed = model.dot_if_free(x, y) else return
      tab.click(if kind == :cat { "Cats" } else { "Dogs" })
      click_at(tab, F64(placed.x), F64(placed.y))
      model.change(kind, dots => dots.push(placed))
    }
    :drag(kind, pick, x, y) => {
      placed = model.dot_if_free(x, y) else return
      dot = model.now.of_kind(kind).get(pick) else return
      tab.click("Move")
      drag_through(tab, [point.of_dot(dot), point.of_dot(placed)])
      tab.pointer_up()
      model.change(kind, dots => { dots[pick] = placed })
    }
    :erase(kind, pick) => {
      dot = model.now.of_kind(kind).get(pick) else return
      tab.click("Erase")
      click_at(tab, F64(dot.x), F64(dot.y))
      model.change(kind, dots => { _ = dots.remove(pick) })
    }
    :undo => {
      tab.press("ctrl+z")
      earlier = model.past.pop() else return
      model.future.push(replace(edit model.now, earlier))
    }
    :redo => {
      tab.press("ctrl+shift+z")
      later = model.future.pop() else return
      model.past.push(replace(edit model.now, later))
    }
    :cut => {
      tab.press("x")
      tab.press("escape")
    }
    :mend => tab.press("m")
  }
}

test "after each edit, cut and Undo, the picture is fair and has just the dots that it should" (
  steps: Steps,
) {
  set_time_limit(2m)
  var town = Town()
  for (x, y) in [(-2, -2), (-1, -1), (1, 1), (2, -1), (-2, 1)] {
    town.add(:cat, Point { x: F64(x), y: F64(y) } * 140.0)
  }

  for (x, y) in [(2, 2), (0, -2), (1, -1)] {
    town.add(:dog, Point { x: F64(x), y: F64(y) } * 140.0)
  }

  tab = open_settled(address_of(town, 3))
  var model = Model { now: town.crowd }
  for step in steps {
    take_step(tab, edit model, step)
    expect_fair(tab, model.now)
    expect tab.is_disabled("Undo") == model.past.is_empty()
    expect tab.is_disabled("Redo") == model.future.is_empty()
  }
}

test "nothing that someone does at random breaks the page" {
  set_time_limit(2m)
  tab = open_settled()
  tab.run_random_steps(120)
}
