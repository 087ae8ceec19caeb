// The browser's Back and Forward.
import test_tabs { BrowserTab, css, open_tab, wait }
import ../map/point { Point }
import ../map/scenes { Scene }
import ./helpers/actions { click_at, drag_through, finish_search, map, open_settled }
import ./helpers/addresses { address_of, odd_link, one_cat }
import ./helpers/readings { census, dot_position, is_pressed, summary }

with test_tabs

test "Back brings back a cleared map with its last edit, even after a reload" {
  tab = open_settled("{odd_link}&rounds=2")
  tab.click("Erase")
  for _ in 0..2 {
    cat = dot_position(tab, 1)
    click_at(tab, cat.x, cat.y)
  }

  tab.click("Clear")
  tab.reload()
  expect census(tab) == (0, 0)
  tab.back()
  expect census(tab) == (9, 7)
  finish_search(tab)
  expect summary(tab) == "4 shards, each with 2 or 3 cats and 1 or 2 dogs"
  tab.forward()
  expect census(tab) == (0, 0)
}

test "each new scene is one step, and an edit, a cut or the same scene again is none" {
  tab = open_settled()
  tab.click("Spiral")
  corner = Point { x: -300.0, y: 300.0 }
  drag_through(tab, [dot_position(tab, 1), corner])
  tab.pointer_up()
  for control in ["Cut again", "The siege", "The siege"] { tab.click(control) }
  tab.back()
  finish_search(tab)
  expect summary(tab) == "4 shards, each with 16 cats and 8 dogs"
  expect dot_position(tab, 1) == corner
  tab.back()
  finish_search(tab)
  expect summary(tab) == "2 shards, each with 24 cats and 16 dogs"
  expect is_pressed(tab, "Lopsided town") and tab.address() == "/"
}

test "Undo takes back a Back, and the address follows" {
  tab = open_settled()
  tab.click("Spiral")
  tab.back()
  expect census(tab) == (48, 32)
  tab.click("Undo")
  expect census(tab) == (64, 32)
  wait(301ms)
  expect tab.address() == address_of(Scene.spiral.town(), 1)
}

test "a Back that changes only the cuts leaves nothing more to undo" {
  tab = open_settled("{odd_link}&rounds=1")

  // This leaves a gap in the ids, which the link doesn't keep.
  tab.press_in(map(), "delete")
  for control in ["Clear", "Undo", "Cut again"] { tab.click(control) }
  wait(301ms)
  tab.back()
  expect census(tab) == (10, 7) and tab.count(css(".pane")) == 2
  tab.click("Undo")
  expect census(tab) == (11, 7) and tab.is_disabled("Undo")
}

test "an edit that Back outruns is written over no other map, and Undo has it" {
  tab = open_settled()
  tab.click("Odd numbers")
  for _ in 0..2 { tab.press_in(map(), "c") }
  tab.back()
  wait(1s)
  expect census(tab) == (48, 32) and tab.address() == "/"
  tab.click("Undo")
  expect census(tab) == (13, 7)
}

test "Back ends a drag, which Undo can still bring back" {
  tab = open_settled(one_cat)
  tab.click("Odd numbers")
  drag_through(tab, [dot_position(tab, 1), Point { y: 410.0 }])
  tab.back()
  tab.point_at(map(), 200.0, 0.0)
  tab.pointer_up()
  expect census(tab) == (1, 0) and dot_position(tab, 1) == Point {}
  tab.click("Undo")
  expect census(tab) == (11, 7) and dot_position(tab, 1) == Point { y: 410.0 }
}

test "an address that Back reaches shows what it would in a new tab, and is left alone" {
  set_time_limit(2m)
  address = each("/", "{odd_link}&rounds=3", "{odd_link}&rounds=99", "/?map=dwd&rounds=3")
  tab = open_settled(address)
  for control in ["Spiral", "Cut again", "Next piece", "Erase"] { tab.click(control) }
  tab.press_in(map(), "n")
  for control in ["Lined up", "Help"] { tab.click(control) }
  tab.back()
  expect summary(tab).starts_with("Turning")
  fresh = open_settled(address)
  finish_search(tab)
  expect tab.screen() == fresh.screen().replace("[Undo, disabled]", "[Undo]")
  expect look(tab) == look(fresh) and tab.address() == address
}

test "a damaged link's warning comes once with its address, and goes with it" {
  tab = open_settled("/?map=dwd&rounds=3")
  expect tab.screen().ends_with("That link is damaged, so here's the usual town. [Dismiss: ×]")
  tab.click("Spiral")
  for _ in 0..2 {
    tab.back()
    expect tab.count(css(".toast")) == 1
    tab.forward()
    expect tab.count(css(".toast")) == 0
  }
}

test "Back to the same address still forgets the cuts that its link doesn't have" {
  tab = open_settled("{odd_link}&rounds=4")
  tab.click("One street")
  for control in ["Clear", "Undo"] { tab.click(control) }
  wait(301ms)
  street = tab.address()
  tab.back()
  expect tab.address() == street
  tab.click("Spiral")
  expect tab.count(css(".pane")) == 8
}

// The counts and the shapes of the panes, which is enough to tell one map from another.
data Sight { census: (Int, Int), panes: List<Text?> }

fn look(tab: BrowserTab) -> Sight {
  tab.press("escape")
  Sight {
    census: census(tab),
    panes: List.filled_by(
      tab.count(css(".pane")),
      i => tab.attribute(css(".panes > :nth-child({i + 1}) .glass"), "points"),
    ),
  }
}

table Replacement | button: Str {
  clear           | "Clear"
  surprise        | "Surprise me"
  first_scene     | "Lopsided town"
  small_scene     | "One street"
}

table Change | key: Str {
  add        | "c"
  remove     | "delete"
  cut        | "x"
  mend       | "m"
  undo       | "ctrl+z"
  redo       | "ctrl+shift+z"
}

type Step = replace(Replacement) | change(Change) | share | back | forward | reload
type Steps = List<Step> where 4 <= it.size <= 12

// What each step of the browser's history should show. An edit may take 300 ms to get there.
data Trail { sights: List<Sight>, at: Int = 0, may_lag: Bool = false }

fn Trail.go(edit self, tab: BrowserTab, by: Int) {
  if @may_lag { wait(301ms) }
  @may_lag = false
  @at += by
  if by < 0 { tab.back() } else if by > 0 { tab.forward() } else { tab.reload() }
  expect look(tab) == @sights[@at]
}

fn Trail.follow(edit self, tab: BrowserTab, step: Step) {
  match step {
    :replace(how) => {
      if tab.is_disabled(how.button) { return }

      // A key does it, since the browser's steps mustn't merge for want of a click between them.
      tab.press_in(how.button, "enter")
      sight = look(tab)
      if sight == @sights[@at] { return }
      self = Trail { sights: @sights[..=@at] + [sight], at: @at + 1 }
    }
    :change(how) => {
      tab.press_in(map(), how.key)
      @sights[@at] = look(tab)
      @may_lag = true
    }
    :share => tab.click("Share")
    :back => if @at > 0 { @go(tab, -1) }
    :forward => if @at + 1 < @sights.size { @go(tab, 1) }
    :reload => @go(tab, 0)
  }
}

type Start = no_link | linked | damaged

test "every map that was replaced is a step back as it was last seen, and nothing else is" (
  start: Start,
  steps: Steps,
) {
  set_time_limit(2m)
  tab = open_tab("/?before")
  tab.set_frame_rate(4)
  tab.visit(match start {
    :no_link => "/"
    :linked => "{odd_link}&rounds=2"
    :damaged => "/?map=dwd&rounds=2"
  })

  var trail = Trail { sights: [look(tab)] }
  for step in steps { trail.follow(tab, step) }
  while trail.at + 1 < trail.sights.size { trail.go(tab, 1) }
  while trail.at > 0 { trail.go(tab, -1) }
  tab.back()
  expect tab.address() == "/?before"
}
