// What the keys do while the shards are apart or lined up.
import test_tabs { BrowserTab, css, wait }
import ../map/point { Point }
import ./helpers/actions { finish_search, map, open_on_screen }
import ./helpers/addresses { odd_link, one_cat, rows }
import ./helpers/readings { announcement, is_pressed, positions, settled_address }

with test_tabs

// How far the cards have been scrolled, in pixels.
fn scrolled(tab: BrowserTab) -> F64 {
  wait(300ms)
  tab.bounding_box(css(".view")).y - tab.bounding_box(map()).y
}

test "Down and Up scroll a tall line-up to its ends, and move no cat" {
  set_time_limit(2m)
  tab = open_on_screen("/", 1366, 650)
  for _ in 0..4 { tab.click("Cut again") }
  finish_search(tab)
  tab.click("Lined up")
  address = settled_address(tab)
  expect tab.is_visible("Scroll the cards to see all 32.")
  tab.focus(map())
  view = tab.bounding_box(css(".view"))
  tab.press("up")
  expect is_pressed(tab, "Lined up") and scrolled(tab) == 0.0
  tab.press("down")
  expect scrolled(tab) > 0.0
  tab.press("up")
  expect scrolled(tab) == 0.0

  tab.key_down("down")
  for _ in 0..40 { tab.key_repeat("down") }
  tab.key_up("down")
  expect scrolled(tab).is_near(tab.bounding_box(map()).height - view.height, 1.0)
  expect is_pressed(tab, "Lined up") and tab.bounding_box(css(".view")) == view
  expect settled_address(tab) == address and tab.is_disabled("Undo")
  tab.click("Whole")
  expect positions(tab).has(Point { x: -325.0, y: -29.0 })
}

test "Delete only gathers loose shards, and the next one removes a cat" {
  tab = open_on_screen(rows, 1280, 900)
  homes = positions(tab)
  tab.click("Apart")
  tab.press_in(map(), "delete")
  expect is_pressed(tab, "Whole") and positions(tab) == homes and tab.is_disabled("Undo")
  tab.press("delete")
  expect homes[0] == Point { x: -300.0, y: -100.0 } and positions(tab) == homes[1..]
}

table Loose | button: Str | width: Int | height: Int {
  apart     | "Apart"     | 1280       | 900
  lined_up  | "Lined up"  | 1280       | 900
  scrolling | "Lined up"  | 320        | 640
}

const editing_keys: List<Text> = ["left", "right", "up", "down", "c", "d", "delete", "backspace"]

test "no key that's pressed on loose shards changes a dot, with or without Shift, however long it's held" {
  set_time_limit(2m)
  (loose, has_shift) = (each(Loose.all), each(false, true))
  address = if loose == :scrolling { "{odd_link}&rounds=4" } else { rows }
  tab = open_on_screen(address, loose.width, loose.height)
  if has_shift { tab.key_down("shift") }
  for key in editing_keys + ["n", "p"] {
    tab.click(loose.button)
    wait(200ms)
    expect tab.is_visible(css(".more")) == (loose == :scrolling)
    tab.focus(map())
    tab.key_down(key)
    for _ in 0..2 { tab.key_repeat(key) }
    tab.key_up(key)
    only_scrolls = loose == :scrolling and (key == "up" or key == "down")
    expect is_pressed(tab, if only_scrolls { loose.button } else { "Whole" })
    if only_scrolls and key == "down" { expect scrolled(tab) > 0.0 }
    expect settled_address(tab) == address and tab.is_disabled("Undo")
  }
}

test "once that key is let go, it edits again, and repeats" {
  tab = open_on_screen(one_cat, 1280, 900)
  tab.click("Apart")
  tab.focus(map())
  for _ in 0..2 {
    tab.key_down("right")
    tab.key_repeat("right")
    tab.key_up("right")
  }

  expect positions(tab) == [Point { x: 16.0 }]
}

test "N still chooses the next dot as it gathers the shards" {
  tab = open_on_screen(rows, 1280, 900)
  tab.click(each("Apart", "Lined up"))
  tab.press_in(map(), "n")
  expect announcement(tab) == "The chosen dot is a cat at -100, 100."
}
