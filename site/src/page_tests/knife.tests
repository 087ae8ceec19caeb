// Trying a line, judging it and keeping it, what the knife hides, and what puts it away.
import test_tabs { BrowserTab, css }
import ../map/point { Point }
import ../map/scenes { Scene }
import ../picture/tints { Tint }
import ./helpers/actions { click_at, drag_through, draw, finish_search, map, open_settled }
import ./helpers/addresses { address_of, empty_map, odd_link, rows, rows_link }
import ./helpers/readings {
  announcement, credit, gold, is_pressed, read_pane, read_picture, settled_address, summary,
  thin_note, tried, upright_gold, verdict,
}

with test_tabs

fn open_with_knife(address: Str = rows) -> BrowserTab {
  tab = open_settled(address)
  tab.click("Knife")
  tab
}

fn keep(tab: BrowserTab, x1: Int, y1: Int, x2: Int, y2: Int) {
  draw(tab, x1, y1, x2, y2)
  tab.click("Keep this cut")
}

// The cats and the dogs of each pane.
fn shares(tab: BrowserTab) -> List<(Int, Int)> {
  picture = read_picture(tab)
  picture.shares(picture.owners())
}

fn is_ruby_at(tab: BrowserTab, x: F64, y: F64) -> Bool {
  pane = read_pane(tab, 1)
  pane.color == "{Tint.ruby.color}" and pane.touches(Point { x, y })
}

fn expect_unfair(tab: BrowserTab, counts: [Text], why: Str) {
  expect tab.texts(css(".count")) == counts and verdict(tab) == "Not fair: {why}."
  expect tab.is_disabled("Keep this cut")
}

test "an unfair line is told what's too many and where, and changes nothing" {
  tab = open_with_knife()
  before = read_picture(tab)
  expect before.panes.size == 1 and tab.is_disabled("Keep this cut")
  draw(tab, -200, -300, -200, 300)
  expect is_ruby_at(tab, 0.0, 0.0)
  expect_unfair(
    tab,
    ["3 cats", "1 cat", "3 dogs", "1 dog"],
    "1 cat and 1 dog too many in ruby, to the east",
  )
  draw(tab, 200, -300, 200, 300)
  expect_unfair(
    tab,
    ["1 cat", "3 cats", "1 dog", "3 dogs"],
    "1 cat and 1 dog too many in sapphire, to the west",
  )
  draw(tab, -400, 0, 400, 0)
  expect_unfair(
    tab,
    ["4 cats", "0 cats", "0 dogs", "4 dogs"],
    "2 cats too many in ruby, above the line, and 2 dogs too many in sapphire, below the line",
  )

  draw(tab, -300, -100, 300, -100)
  expect tab.texts(css(".cat .on-line")) == ["4 on the line"]
  expect_unfair(
    tab,
    ["0 cats", "0 cats", "0 dogs", "4 dogs"],
    "2 dogs too many in sapphire, below the line",
  )
  expect read_picture(tab).dots == before.dots
  expect settled_address(tab) == rows and tab.is_disabled("Undo")
}

test "ends snap to dots, and a kept cut deals those out, as one step for Undo" {
  tab = open_settled("/?before")
  tab.visit(rows)
  finish_search(tab)
  page_cut = read_picture(tab)
  tab.click("Knife")
  draw(tab, -105, -95, 104, 103)
  expect tried(tab) == [-100, -100, 100, 100] and verdict(tab) == "That's fair. It halves both."
  expect tab.texts(css(".sides span, .count"))
    == ["ruby", "sapphire", "2 cats", "1 cat", "1 dog", "2 dogs"]
  expect tab.texts(css(".on-line")) == ["1 on the line", "1 on the line"]
  tab.click("Keep this cut")
  expect tried(tab) == [] and is_pressed(tab, "Knife")
  tab.click("Move")
  expect tab.attribute(css(".for-cat .pointer.exact"), "fill") == "{Tint.sapphire.color}"
  expect tab.attribute(css(".for-dog .pointer.exact"), "fill") == "{Tint.ruby.color}"
  expect summary(tab) == "2 shards, each with 2 cats and 2 dogs"

  kept_cut = read_picture(tab)
  tab.click("Undo")
  expect read_picture(tab) == page_cut and gold(tab).is_empty() and settled_address(tab) == rows
  tab.click("Redo")
  expect read_picture(tab) == kept_cut and gold(tab).size == 2
  expect settled_address(tab) == "{rows_link}-1b4b4gogo&rounds=1"
  tab.back()
  expect tab.address() == "/?before"
}

test "an end can be dragged again, and ruby is on the left with the spare cat" {
  tab = open_with_knife()
  tab.click("Odd numbers")
  expect tab.count(css(".pane")) == 1 and tab.count(css(".blade")) == 0
  draw(tab, -59, 47, 59, 51)
  expect verdict(tab) == "Not fair: 1 dog too many in ruby, above the line."
  draw(tab, 59, 51, 339, 36)
  expect tried(tab) == [-59, 47, 339, 36]
  tab.click("Keep this cut")
  expect is_ruby_at(tab, 0.0, -200.0) and shares(tab) == [(6, 3), (5, 4)]
  keep(tab, 339, 36, -59, 47)
  expect is_ruby_at(tab, 0.0, 200.0) and shares(tab) == [(6, 3), (5, 4)]
}

test "a window is built a cut at a time, and a cut stays with its round and tint" {
  tab = open_with_knife()
  keep(tab, 0, -300, 0, 300)
  tab.click("Cut again")
  expect tab.count(css(".pane")) == 2 and upright_gold(tab) == [0]
  draw(tab, 200, -300, 200, 300)
  expect tab.texts(css(".count")) == ["1 cat", "1 cat", "1 dog", "1 dog"]
  for control in ["Keep this cut", "Move"] { tab.click(control) }
  expect credit(tab) == "2 of 3 cuts are yours."
  expect is_ruby_at(tab, 300.0, 0.0) and read_pane(tab, 2).color == "{Tint.amethyst.color}"
  owners = read_picture(tab).owners()
  expect [owners[2], owners[3], owners[6], owners[7]] == [1, 0, 1, 0]
  expect settled_address(tab) == "{rows_link}-1dw5kdwm82jg5kjgm8&rounds=2"

  tab.reload()
  for control in ["Knife", "Mend"] { tab.click(control) }
  keep(tab, 0, 300, 0, -300)
  expect is_ruby_at(tab, -300.0, 0.0)
  for control in ["Cut again", "Move"] { tab.click(control) }
  expect credit(tab) == "1 of 3 cuts is yours. 1 is set aside until it's fair again."
  expect summary(tab) == "4 shards, each with 1 cat and 1 dog" and upright_gold(tab) == [0]
}

test "the card follows a drag, and only the piece's own dots count or snap" {
  tab = open_with_knife("{rows_link}-1dw5kdwm8&rounds=2")
  drag_through(tab, [Point { x: -105.0, y: -95.0 }, Point { x: 105.0, y: -95.0 }])
  expect tried(tab) == [-105, -95, 100, -100] and tab.is_disabled("Keep this cut")
  tab.point_at(map(), 400.0, 50.0)
  expect tab.texts(css(".count")) == ["2 cats", "0 cats", "0 dogs", "2 dogs"]
  tab.pointer_up()
  draw(tab, -105, -95, 0, -300)
  expect tried(tab) == [0, -300, 400, 50] and tab.texts(css(".count.dog")) == ["0 dogs", "2 dogs"]
}

test "equal ends make no line" {
  tab = open_with_knife()
  draw(tab, 0, -300, 0, 300)
  match each(0..3) {
    0 => click_at(tab, 200.0, 0.0)
    1 => draw(tab, 90, 100, 110, 100)
    else => draw(tab, 0, 300, 0, -300)
  }

  expect tab.count(css(".tried, .handle, .count")) == 0 and tab.is_disabled("Keep this cut")
}

test "a try goes for good when the piece changes or the knife is put away" {
  tab = open_with_knife("{rows_link}&rounds=2")
  draw(tab, 0, -300, 0, 300)
  for control in ["Knife", "Whole", "Share"] { tab.click(control) }
  expect tried(tab) == [0, -300, 0, 300]
  (away, back) = each(
    ("Next piece", "Previous piece"),
    ("Cut again", "Mend"),
    ("Mend", "Cut again"),
    ("Spiral", "Undo"),
    ("Move", "Knife"),
    ("Apart", "Knife"),
  )

  for control in [away, back] {
    tab.click(control)
    expect tab.count(css(".tried, .handle")) == 0
  }
}

test "a try outlasts a change that leaves its piece as it was" {
  tab = open_with_knife("{rows_link}-1dw5kdwm82jg5kjgm8&rounds=2")
  draw(tab, 50, 0, 400, 0)
  for control in ["Forget my cut", "Undo"] {
    tab.click(control)
    expect tried(tab) == [50, 0, 400, 0]
  }
}

test "a finger has a longer reach, a second is ignored, and a canceled drag is taken back" {
  tab = open_with_knife()
  tab.resize(390, 844)
  tab.finger_down(map(), -140.0, -100.0)
  tab.finger_down(map(), 0.0, 300.0, finger: 2)
  tab.finger_move(map(), 100.0, 140.0)
  tab.finger_move(map(), 0.0, -300.0, finger: 2)
  tab.finger_up(finger: 2)
  tab.finger_up()
  expect tried(tab) == [-100, -100, 100, 100]

  tab.finger_down(map(), 100.0, 100.0)
  tab.finger_move(map(), 300.0, 100.0)
  expect tried(tab) == [-100, -100, 300, 100]
  if each(true, false) { tab.cancel_touch() } else { tab.press("escape") }
  expect tried(tab) == [-100, -100, 100, 100]
}

test "a cut can be found and kept with the keys alone, and they change no dot" {
  tab = open_settled(rows)
  for key in ["k", "c", "d", "delete", "space", "enter"] { tab.press(key) }
  expect announcement(tab) == "There's no line yet."
  for key in ["shift+right", "up", "enter"] { tab.press(key) }
  expect tried(tab) == [0, 0, 50, -8] and settled_address(tab) == rows and tab.is_disabled("Undo")

  for key in ["n", "n", "space", "p", "p"] { tab.press(key) }
  expect tried(tab) == [-100, -100, 100, 100]
  expect announcement(tab) == "The line's first end is at -100, 100."
  tab.press("enter")
  expect settled_address(tab) == "{rows_link}-1b4b4gogo&rounds=1"
}

test "an arrow takes an end clear of a dot and snaps it back, and N and P go round" {
  tab = open_with_knife()
  tab.focus(map())
  for (key, x, y) in [
    ("n", 100, -100),
    ("left", 76, -100),
    ("left", 68, -100),
    ("right", 76, -100),
    ("right", 100, -100),
    ("n", 100, 100),
    ("n", 300, -100),
    ("n", 300, 100),
    ("n", -300, -100),
    ("p", 300, 100),
  ] {
    tab.press(key)
    expect tried(tab) == [0, 0, x, y]
  }

  for _ in 0..6 { tab.press("shift+right") }
  expect tried(tab) == [0, 0, 500, 100]
}

test "on an empty map, any line is fair" {
  tab = open_with_knife(empty_map)
  for key in ["n", "down", "enter"] { tab.press_in(map(), key) }
  expect upright_gold(tab) == [0]
}

fn expect_no_answer(tab: BrowserTab) {
  expect is_pressed(tab, "Knife") and tab.count(css("#map.layout-whole")) == 1
  expect tab.count(css(".blade, .chart, .count")) == 0 and not tab.is_visible("Replay")
  expect not summary(tab).starts_with("Turning")
}

test "the knife shows just the picture of the round before, drops and all" {
  set_time_limit(2m)
  (scene, rounds) = each((Scene.odd, 1), (Scene.odd, 3), (Scene.street, 2))
  tab = open_settled(address_of(scene.town(), rounds))
  (before, note) = (read_picture(tab), thin_note(tab))
  for control in ["Lined up", "Cut again", "Knife"] { tab.click(control) }
  expect_no_answer(tab)
  expect read_picture(tab) == before and thin_note(tab) == note
}

test "in the first round it shows one pane, and counts what there is to halve" {
  tab = open_settled("{odd_link}&rounds=1")
  tab.click("Knife")
  expect tab.count(css(".pane")) == 1 and tab.count(css("#map .pointer, .dim")) == 0
  expect tab.has_text(css(".verdict"), "This piece has 11 cats and 7 dogs.")
}

test "the pieces that the card doesn't follow are dim, and so are their dots" {
  tab = open_settled("{odd_link}&rounds=2")
  tab.click("Knife")
  for (tint, cats, dogs) in [(Tint.ruby, 6, 3), (Tint.sapphire, 5, 4)] {
    expect tab.attribute(css(".panes > :not(.dim) .glass"), "fill") == "{tint.color}"
    expect tab.count(css(".dot.cat:not(.dim)")) == cats
    expect tab.count(css(".dot.dog:not(.dim)")) == dogs
    tab.click("Next piece")
  }

  tab.click("Move")
  expect tab.count(css(".dim")) == 0
}

test "the knife stays out, and no search plays, as the map and its rounds change" {
  tab = open_settled()
  tab.click("Knife")
  for control in ["Cut again", "Odd numbers", "Surprise me", "Undo", "Redo", "Mend", "Whole"] {
    tab.click(control)
    expect_no_answer(tab)
  }

  for key in ["x", "r", "1", "escape"] {
    tab.press(key)
    expect_no_answer(tab)
  }
}

test "another tool or layout puts it away" {
  tab = open_settled()
  tab.click("Knife")
  way = each("Move", "Erase", "Apart", "Lined up", "Clear", "2")
  if way == "2" { tab.press(way) } else { tab.click(way) }
  expect not is_pressed(tab, "Knife")
    and tab.count(css(".pane")) == 2
    and tab.count(css(".chart")) == 1
}

test "kept cuts still show, and Show me searches only the other pieces" {
  tab = open_settled("{rows_link}-1dw5kdwm82jg5kjgm8&rounds=2")
  tab.click("Knife")
  expect tab.count(css(".pane")) == 3 and upright_gold(tab) == [0, 200]
  expect tab.texts(css(".count")) == ["1 cat", "1 cat", "1 dog", "1 dog"]
  before = gold(tab)
  tab.click("Show me")
  expect is_pressed(tab, "Move") and summary(tab) == "Turning the blade…"
  expect tab.count(css(".blade.turning:not(.watched)")) == 1 and gold(tab) == before
  finish_search(tab)
  expect tab.count(css(".pane")) == 4
}
