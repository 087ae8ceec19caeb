// The browser's Back and Forward.
import test_tabs { css, wait }
import ./map/link
import ./map/point { Point }
import ./map/scenes { Scene }
import ./reading {
  census, click_at, dot_position, drag_through, finish_search, odd_link, open_settled, summary,
}

with test_tabs

test "Back brings back a cleared map with its last edit, even after a reload" {
  tab = open_settled("{odd_link}&rounds=2")
  tab.click("Erase")
  for _ in 0..2 {
    cat = dot_position(tab, 1)
    click_at(tab, cat.x, cat.y)
  }

  tab.click("Clear")
  tab.reload()
  expect census(tab) == (0, 0)
  tab.back()
  expect census(tab) == (9, 7)
  finish_search(tab)
  expect summary(tab) == "4 shards, each with 2 or 3 cats and 1 or 2 dogs"
  tab.forward()
  expect census(tab) == (0, 0)
}

test "each new scene is one step, and an edit, a cut or the same scene again is none" {
  tab = open_settled()
  tab.click("Spiral")
  clearing = Point { x: -300.0, y: 300.0 }
  drag_through(tab, [dot_position(tab, 1), clearing])
  tab.pointer_up()
  for control in ["Cut again", "The siege", "The siege"] { tab.click(control) }
  tab.back()
  finish_search(tab)
  expect summary(tab) == "4 shards, each with 16 cats and 8 dogs"
  expect dot_position(tab, 1) == clearing
  tab.back()
  finish_search(tab)
  expect summary(tab) == "2 shards, each with 24 cats and 16 dogs"
  expect tab.attribute("Lopsided town", "aria-pressed") == "true" and tab.address() == "/"
}

test "Undo takes back a Back, and the address follows" {
  tab = open_settled()
  tab.click("Spiral")
  tab.back()
  expect census(tab) == (48, 32)
  tab.click("Undo")
  expect census(tab) == (64, 32)
  wait(301ms)
  expect tab.address() == "/?map={link.write(Scene.spiral.town())}&rounds=1"
}
