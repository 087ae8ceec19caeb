// That the page fits its screen. test/widths.mjs measures it with real scroll bars too.
import test_tabs { BrowserTab, css, wait }
import ../map/towns { full_town, long_street }
import ../rules/samples { line_at }
import ./helpers/actions { draw, map, open_on_screen, open_settled }
import ./helpers/addresses { address_of, rows, rows_link }
import ./helpers/readings { verdict }

with test_tabs

fn expect_on_screen(tab: BrowserTab) {
  wait(200ms)
  expect not tab.overflows_horizontally(css("html"))
  counts = tab.bounding_boxes(css(".count"))
  expect counts.size == 4
  for box in counts + ["Mend", "Lined up"].map(button => tab.bounding_box(button)) {
    expect box.x >= 0.0 and box.x + box.width <= 320.0
  }
}

test "the cards fit a touch screen 320 wide, in every round and layout and with the knife out" {
  set_time_limit(2m)
  tab = open_on_screen("/", 320, 640, is_touch: true)
  for rounds in 1..=5 {
    if rounds > 1 { tab.click("Cut again") }
    for layout in ["Apart", "Lined up", "Whole"] {
      tab.click(layout)
      expect_on_screen(tab)
    }

    if rounds == 5 {
      tab.click("Previous piece")
      expect tab.is_visible("piece 16 of 16")
      expect_on_screen(tab)
    }

    tab.click("Knife")
    draw(tab, -400, 0, 400, 0)
    expect_on_screen(tab)
    tab.click("Move")
  }
}

test "the page fits a phone, a tablet and a small laptop" {
  tab = open_settled()
  tab.click("Cut again")
  (width, height) = each((340, 640), (768, 1024), (1000, 640))
  tab.resize(width, height)
  expect not tab.overflows_horizontally(css("html"))

  // The pointer's place on the map is worked out from the width alone.
  box = tab.bounding_box(css("#map"))
  expect box.width.is_near(box.height, 0.5) and box.width > 300.0
}

// The rest keep the knife's verdict in sight of whoever drags the line, on a screen of 390 by 660.

// The sticky window's top is a little above the map's.
fn open_on_phone(address: Str, is_touch: Bool = true) -> BrowserTab {
  tab = open_on_screen(address, 390, 660, is_touch: is_touch)
  tab.click("Knife")
  scroll(tab, tab.bounding_box(css(".window")).y)
  tab
}

fn scroll(tab: BrowserTab, pixels: F64) {
  tab.scroll_by(map(), 0.0, pixels)
  wait(1s)
}

fn expect_in_sight(tab: BrowserTab) {
  boxes = [map(), css(".verdict"), "Keep this cut"].map(target => tab.bounding_box(target))
  for i, box in boxes {
    expect box.x >= 0.0 and box.x + box.width <= 390.0
    expect box.y >= 0.0 and box.y + box.height <= 660.0
    expect not boxes[..i].any(other => other.overlaps(box))
  }
}

test "the map, the verdict and Keep fit together, and stay put as the verdict changes" {
  set_time_limit(2m)
  tab = open_on_phone(rows, is_touch: each(true, false))
  (place, keep) = (tab.bounding_box(map()), tab.bounding_box("Keep this cut"))
  expect place.y < 7.0
  expect_in_sight(tab)
  draw(tab, -400, 0, 400, 0)
  expect verdict(tab)
    == "Not fair: 2 cats too many in ruby, above the line, and 2 dogs too many in sapphire, below the line."
  expect_in_sight(tab)
  expect tab.bounding_box(map()) == place
  draw(tab, -400, 0, 0, -300)
  draw(tab, 400, 0, 0, 300)
  expect verdict(tab) == "That's fair. It halves both."
  expect tab.bounding_box(map()) == place and tab.bounding_box("Keep this cut") == keep
  tab.click("Keep this cut")
  expect_in_sight(tab)
  expect tab.bounding_box(map()) == place
}

test "they fit with a choice of pieces, a kept cut that's set aside and a full map" {
  set_time_limit(2m)
  var town = full_town()
  town.keep(1, line_at(200, -300, 200, 300))
  town.keep(16, line_at(-500, -500, -499, -499))
  tab = open_on_phone(address_of(town, 5))
  draw(tab, -400, 0, 400, 0)
  expect tab.is_visible("Next piece") and tab.is_visible("Forget my cut")
  expect_in_sight(tab)
}

test "they fit with the longest kind of verdict, which deals out both kinds both ways" {
  set_time_limit(2m)
  tab = open_on_phone(address_of(long_street(0x5_5555_5555), 1))
  draw(tab, -240, -70, 240, 70)
  tab.click("Keep this cut")
  expect verdict(tab)
    == "Both are halved. On the line, 9 cats go to ruby, 8 cats go to sapphire, 9 dogs go to ruby and 9 dogs go to sapphire."
  expect_in_sight(tab)
}

test "picking up the knife by its key, which focuses the map, leaves them in sight" {
  set_time_limit(2m)
  tab = open_on_phone(rows)
  for key in ["2", "k"] { tab.press(key) }
  wait(1s)
  expect tab.is_focused(map())
  expect_in_sight(tab)
}

test "wherever the page is scrolled to, a verdict's coming and going doesn't move the map" {
  set_time_limit(2m)
  tab = open_on_phone("{rows_link}&rounds=2")
  for pixels in [-60.0, 100.0, 150.0, 150.0, 2000.0] {
    scroll(tab, pixels)
    place = tab.bounding_box(map())
    for (x, has_line) in [(400, true), (-400, false)] {
      draw(tab, x, 200, -400, if has_line { 0 } else { 200 })
      wait(100ms)
      expect (tab.count(css(".tried")) == 1) == has_line and tab.bounding_box(map()) == place
    }
  }
}
