// The note that names the shards which the lead hides.
import test_tabs { BrowserTab, css, wait }
import ../map/scenes { Scene }
import ../map/towns { long_street }
import ./helpers/actions { finish_search, map, open_settled }
import ./helpers/addresses { address_of }
import ./helpers/readings { thin_note }

with test_tabs

test "the note names a street's hairlines, and only in the whole window" {
  tab = open_settled()
  tab.click("One street")
  expect thin_note(tab) == ""
  tab.click("Cut again")
  finish_search(tab)
  expect thin_note(tab) == "2 shards are too thin to show here: ruby and emerald. Apart shows them."
  tab.click("Cut again")
  six = "6 shards are too thin to show here: ruby, copper, orchid, sapphire, emerald and lime."
  for layout in ["Apart", "Lined up"] {
    tab.click(layout)
    expect thin_note(tab) == ""
    tab.click("Whole")
    expect thin_note(tab) == "{six} Apart shows them."
  }
}

test "the first town has no note at any number of shards" {
  tab = open_settled()
  for rounds in 1..=5 {
    expect tab.count(css(".pane")) == 1 << rounds and thin_note(tab) == ""
    tab.press("x")
    finish_search(tab)
  }
}

fn open_street() -> BrowserTab { open_settled(address_of(Scene.street.town(), 2)) }

test "the note follows an edit, and its Undo" {
  tab = open_street()
  before = thin_note(tab)
  for _ in 0..2 { tab.press_in(map(), "d") }
  expect thin_note(tab) == "1 shard is too thin to show here: ruby. Apart shows it."
  tab.click("Undo")
  expect thin_note(tab) == before
}

test "a blade that's turned by hand closes the window, and so brings the note, but a search doesn't" {
  tab = open_street()
  before = thin_note(tab)
  for control in ["Apart", "Replay"] { tab.click(control) }
  expect thin_note(tab) == ""
  tab.type("Turn the blade", "10")
  expect thin_note(tab) == before and before != ""
}

test "the longest note fits, and its coming and going never moves the map" {
  set_time_limit(2m)
  (width, height) = each((320, 568), (340, 640), (390, 844), (768, 1024), (1000, 640), (1400, 860))
  tab = open_settled(address_of(long_street(65535), 5))
  tab.resize(width, height)
  expect tab.count(css(".too-thin .tint")) == 30
  expect not tab.overflows_horizontally(css("html, .cutting, .too-thin"))

  // At the foot of the page, the map may be out of sight altogether.
  for scroll in [0.0, 2000.0] {
    tab.scroll_by(css(".legend"), 0.0, scroll)
    wait(1s)
    place = tab.bounding_box(map())
    for key in ["2", "1"] {
      tab.press(key)
      expect (thin_note(tab) == "") == (key == "2")
      now = tab.bounding_box(map())
      expect now == place or max(now.y, place.y) + place.height <= 0.0
    }
  }
}
