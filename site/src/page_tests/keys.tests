// The shortcuts, and what the keys do to the dots in each layout. knife.tests has the knife's keys.
import test_tabs { BrowserTab, css, role, wait }
import ../map/point { Point }
import ../map/scenes { Scene }
import ../map/towns { full_town }
import ./helpers/actions {
  click_at, drag_through, finish_search, map, open_on_screen, open_settled,
}
import ./helpers/addresses { address_of, empty_map, odd_link, one_cat, rows }
import ./helpers/readings {
  announcement, census, dot_position, is_pressed, positions, settled_address, summary,
}

with test_tabs

const editing_keys: List<Text> = ["left", "right", "up", "down", "c", "d", "delete", "backspace"]

test "a map can be built with the keys alone" {
  tab = open_settled(empty_map)
  tab.press_in(map(), "c")
  tab.press("shift+left")
  tab.press("up")
  expect dot_position(tab, 1) == Point { x: -50.0, y: -8.0 }
  expect announcement(tab) == "The chosen dot is a cat at -50, 8."
  tab.press("d")
  tab.press("d")
  expect summary(tab) == "2 shards, each with 0 or 1 cat and 1 dog"
  tab.press("n")
  tab.press("delete")
  expect summary(tab) == "2 shards, each with 0 cats and 1 dog"
  tab.press("ctrl+z")
  expect tab.count(css(".dot.cat")) == 1
}

test "an arrow that's held down is one step to undo" {
  tab = open_settled(one_cat)
  tab.focus(map())
  tab.key_down("right")
  for _ in 0..3 { tab.key_repeat("right") }
  tab.key_up("right")
  expect dot_position(tab, 1) == Point { x: 32.0 }
  tab.click("Undo")
  expect dot_position(tab, 1) == Point {} and tab.is_disabled("Undo")
}

test "Delete removes the dot that was last picked up" {
  tab = open_settled("/?map=dwdwhhhh-&rounds=1")
  click_at(tab, 129.0, 129.0)
  tab.press("delete")
  expect tab.count(css(".dot")) == 1 and dot_position(tab, 1) == Point {}
}

test "the shortcuts cut, lay out and mend" {
  tab = open_settled()
  tab.press("x")
  tab.press("escape")
  expect summary(tab) == "4 shards, each with 12 cats and 8 dogs"
  tab.press("3")
  tab.press("m")
  tab.press("m")
  expect tab.count(css(".share")) == 2
  for _ in 0..6 { tab.press("x") }
  finish_search(tab)
  expect tab.count(css(".share")) == 32
}

test "Undo in the middle of a drag takes back that drag, and ends it" {
  tab = open_settled(one_cat)
  drag_through(tab, [Point {}, Point { x: 100.0 }])
  tab.press("ctrl+z")
  tab.point_at(map(), 200.0, 0.0)
  tab.pointer_up()
  expect dot_position(tab, 1) == Point {}
}

test "P chooses the dot before, and the keys do nothing on an empty map" {
  tab = open_settled("/?map=dwdwhhhh-9999&rounds=1")
  tab.press_in(map(), "p")
  tab.press("down")
  expect dot_position(tab, 3) == Point { x: -167.0, y: -159.0 } and dot_position(tab, 1) == Point {}
  for _ in 0..3 { tab.press("delete") }
  for key in ["delete", "n", "left"] { tab.press(key) }
  expect announcement(tab) == "There are no dots."
  tab.press("ctrl+z")
  expect tab.count(css(".dot")) == 1
}

test "R replays the search, and ? opens the help" {
  tab = open_settled()
  tab.press("r")
  expect summary(tab) == "Turning the blade…"
  tab.press("?")
  expect tab.is_visible(role(:dialog, "How it works"))
}

test "a held arrow can be undone even if its first press was blocked" {
  tab = open_settled(address_of(Scene.rivals.town(), 1))
  home = dot_position(tab, 1)
  tab.focus(map())
  tab.key_down("right")
  expect dot_position(tab, 1) == home

  // A long step gets past the neighbor that's in the way.
  tab.key_down("shift")
  tab.key_repeat("right")
  for key in ["right", "shift"] { tab.key_up(key) }
  expect dot_position(tab, 1) != home
  tab.press("ctrl+z")
  expect dot_position(tab, 1) == home
}

test "Undo brings back a full map that a held Delete has emptied" {
  set_time_limit(2m)
  tab = open_settled(address_of(full_town(), 1))
  tab.focus(map())
  tab.key_down("delete")
  for _ in 1..256 { tab.key_repeat("delete") }
  tab.key_up("delete")
  expect tab.count(css(".dot")) == 0
  while tab.is_enabled("Undo") { tab.click("Undo") }
  expect tab.count(css(".dot")) == 256
}

// What may come between a key's first press and its repeats.
type Start = plain | undone | off_the_map

test "any held key is one step of its own to undo and redo, however it began" {
  set_time_limit(2m)
  key = each(editing_keys)
  start = each(Start.all)
  tab = open_settled("/?map=dwdwhhhh-99999hh9&rounds=1")
  tab.press_in(map(), key)
  before = settled_address(tab)

  if start == :off_the_map { tab.focus("Share") }
  tab.key_down(key)
  if start == :undone { tab.click("Undo") }
  tab.focus(map())
  for _ in 0..2 { tab.key_repeat(key) }
  tab.key_up(key)
  after = settled_address(tab)
  expect after != before and tab.is_disabled("Redo")

  tab.click("Undo")
  expect settled_address(tab) == before
  tab.click("Redo")
  expect settled_address(tab) == after
}

test "Undo goes back 200 changes, and no further" {
  set_time_limit(2m)
  tab = open_settled(one_cat)
  tab.press("tab")
  for press in 0..201 {
    tab.press(if press % 2 == 0 { "right" } else { "left" })
  }

  for _ in 0..200 {
    expect tab.is_enabled("Undo")
    tab.click("Undo")
  }

  expect tab.is_disabled("Undo")
  expect announcement(tab) == "The chosen dot is a cat at 8, 0."
}

test "a key that's pressed with Ctrl, Meta or Alt changes no dot" {
  tab = open_on_screen(one_cat, 1280, 900)
  tab.press("tab")
  for key in ["ctrl+c", "meta+c", "alt+d", "ctrl+delete", "ctrl+right"] {
    tab.press(key)
    expect tab.is_focused(map()) and positions(tab) == [Point {}] and tab.is_disabled("Undo")
  }

  expect census(tab) == (1, 0)
}

// How far the cards have been scrolled, in pixels.
fn scrolled(tab: BrowserTab) -> F64 {
  wait(300ms)
  tab.bounding_box(css(".view")).y - tab.bounding_box(map()).y
}

test "Down and Up scroll a tall line-up to its ends, and move no cat" {
  set_time_limit(2m)
  tab = open_on_screen("/", 1366, 650)
  for _ in 0..4 { tab.click("Cut again") }
  finish_search(tab)
  tab.click("Lined up")
  address = settled_address(tab)
  expect tab.is_visible("Scroll the cards to see all 32.")
  tab.focus(map())
  view = tab.bounding_box(css(".view"))
  tab.press("up")
  expect is_pressed(tab, "Lined up") and scrolled(tab) == 0.0
  tab.press("down")
  expect scrolled(tab) > 0.0
  tab.press("up")
  expect scrolled(tab) == 0.0

  tab.key_down("down")
  for _ in 0..40 { tab.key_repeat("down") }
  tab.key_up("down")
  expect scrolled(tab).is_near(tab.bounding_box(map()).height - view.height, 1.0)
  expect is_pressed(tab, "Lined up") and tab.bounding_box(css(".view")) == view
  expect settled_address(tab) == address and tab.is_disabled("Undo")
  tab.click("Whole")
  expect positions(tab).has(Point { x: -325.0, y: -29.0 })
}

test "Delete only gathers loose shards, and the next one removes a cat" {
  tab = open_on_screen(rows, 1280, 900)
  homes = positions(tab)
  tab.click("Apart")
  tab.press_in(map(), "delete")
  expect is_pressed(tab, "Whole") and positions(tab) == homes and tab.is_disabled("Undo")
  tab.press("delete")
  expect homes[0] == Point { x: -300.0, y: -100.0 } and positions(tab) == homes[1..]
}

table Loose | button: Str | width: Int | height: Int {
  apart     | "Apart"     | 1280       | 900
  lined_up  | "Lined up"  | 1280       | 900
  scrolling | "Lined up"  | 320        | 640
}

test "no key that's pressed on loose shards changes a dot, with or without Shift, however long it's held" {
  set_time_limit(2m)
  (loose, has_shift) = (each(Loose.all), each(false, true))
  address = if loose == :scrolling { "{odd_link}&rounds=4" } else { rows }
  tab = open_on_screen(address, loose.width, loose.height)
  if has_shift { tab.key_down("shift") }
  for key in editing_keys + ["n", "p"] {
    tab.click(loose.button)
    wait(200ms)
    expect tab.is_visible(css(".more")) == (loose == :scrolling)
    tab.focus(map())
    tab.key_down(key)
    for _ in 0..2 { tab.key_repeat(key) }
    tab.key_up(key)
    only_scrolls = loose == :scrolling and (key == "up" or key == "down")
    expect is_pressed(tab, if only_scrolls { loose.button } else { "Whole" })
    if only_scrolls and key == "down" { expect scrolled(tab) > 0.0 }
    expect settled_address(tab) == address and tab.is_disabled("Undo")
  }
}

test "once that key is let go, it edits again, and repeats" {
  tab = open_on_screen(one_cat, 1280, 900)
  tab.click("Apart")
  tab.focus(map())
  for _ in 0..2 {
    tab.key_down("right")
    tab.key_repeat("right")
    tab.key_up("right")
  }

  expect positions(tab) == [Point { x: 16.0 }]
}

test "N still chooses the next dot as it gathers the shards" {
  tab = open_on_screen(rows, 1280, 900)
  tab.click(each("Apart", "Lined up"))
  tab.press_in(map(), "n")
  expect announcement(tab) == "The chosen dot is a cat at -100, 100."
}
