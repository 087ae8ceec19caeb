// Random work with the knife, checked against a model that knows a kept cut by its round and tint.
import test_tabs { BrowserTab, css, open_tab }
import ../map/town { Town }
import ../picture/outline { within }
import ../picture/tints { Tint, tint_of }
import ../rules/line { Line }
import ../rules/mosaic { rounds_possible }
import ../rules/samples { line_at, looks_fair, sides_of }
import ../rules/shard { Shard, Split, whole }
import ./helpers/actions { map }
import ./helpers/addresses { rows, rows_link, town_at }
import ./helpers/readings { credit, settled_address, tried }

with test_tabs

type Hops = Int where 1 <= it <= 4

type Step = try_and_keep(Hops, Hops) | forget | next_piece | cut | mend | remove_dot | undo | reload

type Steps = List<Step> where 5 <= it.size <= 10

// The town is only there for its dots.
data Work { town: Town, lines: Map<(Int, Tint), Line> = Map() }
data Model { now: Work, past: List<Work> = [], rounds_wanted: Int = 2 }

fn Model.rounds(self) -> Int { min(@rounds_wanted, rounds_possible(@now.town.crowd.size())) }

fn Model.change(edit self, make_change: fn(edit Work)) {
  before = copy @now
  make_change(edit @now)
  if @now != before { @past.push(before) }
}

data Window { shards: List<Shard>, used: Int = 0, set_aside: Int = 0 }

fn Work.window(self, rounds: Int) -> Window {
  var window = Window { shards: [whole(@town.crowd)] }
  for round in 1..=rounds {
    for piece in replace(edit window.shards, []) {
      var split = Split(piece)
      if @lines.get((round, tint_of(piece.edges))) is some(line) {
        if looks_fair(line, piece.crowd) {
          split = Split(piece, kept: line)
          window.used += 1
        } else {
          window.set_aside += 1
        }
      }

      window.shards.extend([split.behind, split.ahead])
    }
  }

  window
}

// The piece that the card follows, which keeps its tint on the card's left.
fn watched(tab: BrowserTab, model: Model) -> Shard {
  name = tab.texts(css(".sides span"))[0]
  pieces = model.now.window(model.rounds() - 1).shards
  pieces.first_where(piece => tint_of(piece.edges).name == name) else panic("no piece is {name}")
}

fn try_and_keep(tab: BrowserTab, edit model: Model, second: Hops, first: Hops) {
  piece = watched(tab, model)
  tab.press("k")
  for _ in 0..second { tab.press("n") }
  tab.press("space")
  for _ in 0..first { tab.press("p") }
  if tried(tab) is [x1, y1, x2, y2] {
    line = line_at(x1, y1, x2, y2)
    (cats, dogs) = (sides_of(line, piece.crowd.cats), sides_of(line, piece.crowd.dogs))
    counts = tab.texts(css(".count")).map(count => count.cut(' ').0.to_int() else -1)
    expect counts == [cats.0, cats.2, dogs.0, dogs.2]
    expect tab.is_enabled("Keep this cut") == looks_fair(line, piece.crowd)
    place = (model.rounds(), tint_of(piece.edges))
    if looks_fair(line, piece.crowd) {
      model.change(work => { work.lines[place] = line })
    }
  }

  tab.press("enter")
  tab.click("Move")
}

fn take_step(tab: BrowserTab, edit model: Model, step: Step) {
  match step {
    :try_and_keep(second, first) => try_and_keep(tab, edit model, second, first)
    :forget => {
      place = (model.rounds(), tint_of(watched(tab, model).edges))
      expect tab.is_visible("Forget my cut") == model.now.lines.has(place)
      if model.now.lines.has(place) { tab.click("Forget my cut") }
      model.change(work => { _ = work.lines.swap_remove(place) })
    }
    :next_piece => if model.rounds() > 1 { tab.click("Next piece") }
    :cut => if tab.is_enabled("Cut again") {
      tab.press("x")
      model.rounds_wanted = model.rounds() + 1
    }
    :mend => if model.rounds() > 1 {
      tab.press("m")
      model.rounds_wanted = model.rounds() - 1
    }
    :remove_dot => {
      dot = model.now.town.dots().first() else return
      tab.press_in(map(), "delete")
      model.change(work => work.town.remove(dot.id))
    }
    :undo => {
      tab.press("ctrl+z")
      model.now = model.past.pop() else return
    }
    :reload => {
      _ = settled_address(tab)
      tab.reload()
      model = Model { now: model.now, rounds_wanted: model.rounds() }
    }
  }
}

fn expect_as_modeled(tab: BrowserTab, model: Model) {
  window = model.now.window(model.rounds())
  expect tab.count(css(".pane")) == window.shards.size
  for i, part in window.shards {
    glass = css(".panes > :nth-child({i + 1}) .glass")
    expect tab.attribute(glass, "points") == within(part.edges).points()
  }

  numbers = credit(tab).words().list().filter_map(word => word.to_int())
  if window.set_aside > 0 {
    expect numbers == [window.used, window.shards.size - 1, window.set_aside]
  } else if window.used > 0 {
    expect numbers == [window.used, window.shards.size - 1]
  } else {
    expect credit(tab) == ""
  }

  expect tab.is_disabled("Undo") == model.past.is_empty()
}

fn expect_steps_modeled(steps: [Step]) {
  tab = open_tab("{rows_link}&rounds=2")
  tab.set_frame_rate(4)
  tab.press("escape")
  var model = Model { now: Work { town: town_at(rows) } }
  for step in steps + [Step.reload] {
    take_step(tab, edit model, step)
    tab.press("escape")
    expect_as_modeled(tab, model)
  }
}

test "a window of kept cuts in three rounds follows edits, Undo and a reload" {
  set_time_limit(2m)
  expect_steps_modeled([
    :try_and_keep(1, 2),
    :next_piece,
    :try_and_keep(1, 1),
    :cut,
    :try_and_keep(1, 1),
    :next_piece,
    :try_and_keep(1, 1),
    :remove_dot,
    :remove_dot,
    :undo,
    :undo,
    :forget,
    :mend,
    :mend,
    :try_and_keep(2, 2),
    :cut,
    :reload,
    :cut,
  ])
}

test "after any steps, the window and its note are those of the cuts that were kept" (
  steps: Steps,
) {
  set_time_limit(2m)
  expect_steps_modeled(steps)
}
