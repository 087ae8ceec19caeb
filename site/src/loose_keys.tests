// What the keys do while the shards are apart or lined up.
import test_tabs { BrowserTab, css, wait }
import ./map/point { Point }
import ./reading { finish_search, map, open_on_screen, positions, rows_link, settled_address }

with test_tabs

// How far the cards have been scrolled, in pixels.
fn scrolled(tab: BrowserTab) -> F64 {
  wait(300ms)
  tab.bounding_box(css(".view")).y - tab.bounding_box(map()).y
}

fn is_chosen(tab: BrowserTab, layout: Str) -> Bool {
  tab.attribute(layout, "aria-pressed") == "true"
}

test "Down and Up scroll a tall line-up to its ends, and move no cat" {
  set_time_limit(2m)
  tab = open_on_screen("/", 1366, 650)
  for _ in 0..4 { tab.click("Cut again") }
  finish_search(tab)
  tab.click("Lined up")
  address = settled_address(tab)
  expect tab.is_visible("Scroll the cards to see all 32.")
  tab.focus(map())
  view = tab.bounding_box(css(".view"))
  tab.press("up")
  expect is_chosen(tab, "Lined up") and scrolled(tab) == 0.0
  tab.press("down")
  expect scrolled(tab) > 0.0
  tab.press("up")
  expect scrolled(tab) == 0.0

  tab.key_down("down")
  for _ in 0..40 { tab.key_repeat("down") }
  tab.key_up("down")
  expect scrolled(tab).is_near(tab.bounding_box(map()).height - view.height, 1.0)
  expect is_chosen(tab, "Lined up") and tab.bounding_box(css(".view")) == view
  expect settled_address(tab) == address and tab.is_disabled("Undo")
  tab.click("Whole")
  expect positions(tab).has(Point { x: -325.0, y: -29.0 })
}

test "Delete only gathers loose shards, and the next one removes a cat" {
  tab = open_on_screen("{rows_link}&rounds=1", 1280, 900)
  homes = positions(tab)
  tab.click("Apart")
  tab.press_in(map(), "delete")
  expect is_chosen(tab, "Whole") and positions(tab) == homes and tab.is_disabled("Undo")
  tab.press("delete")
  expect homes[0] == Point { x: -300.0, y: -100.0 } and positions(tab) == homes[1..]
}
