// The card that follows one blade: its counts, its bars, its chart and its choice of piece.
import test_tabs { BrowserTab, css }
import ../map/scenes { Scene }
import ../picture/tints { Tint }
import ./helpers/actions { finish_search, open_settled }
import ./helpers/addresses { address_of }
import ./helpers/readings { dot_position, numbers, read_pane, slider, summary, verdict }

with test_tabs

// Counts the drawn dots strictly on each side of the drawn blade, as the card would word it.
fn counted_in_picture(tab: BrowserTab) -> List<Text> {
  [x, y, degrees, ..] = numbers(tab, ".blade", "transform") else panic("the blade has no place")
  var counts = [0, 0, 0, 0]
  for n in 1..=80 {
    dot = dot_position(tab, n)
    ahead = (dot.x - x) * degrees.to_radians().sin() - (dot.y - y) * degrees.to_radians().cos()
    if ahead.abs() < 0.2 { continue }
    counts[(if n <= 48 { 0 } else { 2 }) + Int(ahead > 0.0)] += 1
  }

  ["{counts[0]} cats", "{counts[1]} cats", "{counts[2]} dogs", "{counts[3]} dogs"]
}

test "the card's counts are those of the picture" {
  tab = open_settled()
  expect tab.texts(css(".count")) == ["24 cats", "24 cats", "16 dogs", "16 dogs"]
  expect tab.texts(css(".count")) == counted_in_picture(tab)
  expect verdict(tab) == "Both are halved, with nobody on the line."
}

test "a blade that's turned by hand keeps the cats halved, and half a turn swaps the dogs" {
  tab = open_settled()
  tab.type("Turn the blade", "0")
  at_start = tab.texts(css(".count"))

  // Two cats share the middle x, so the upright blade passes through both.
  expect at_start == counted_in_picture(tab) and at_start[..2] == ["23 cats", "23 cats"]
  expect tab.texts(css(".on-line")) == ["2 on the line"]
  expect verdict(tab) == "The cats are halved, but sapphire has too many dogs."

  tab.type("Turn the blade", "180")
  expect tab.texts(css(".count")) == [at_start[1], at_start[0], at_start[3], at_start[2]]
  expect verdict(tab) == "The cats are halved, but ruby has too many dogs."

  tab.click("Back to the cut")
  expect summary(tab) == "2 shards, each with 24 cats and 16 dogs"
}

test "the chart starts on the heavy side, ends on the other, and marks the cut" {
  tab = open_settled()
  ahead = numbers(tab, ".excess.ahead", "points")
  behind = numbers(tab, ".excess.behind", "points")
  expect ahead[3] < 0.0 and behind[3] == 0.0
  expect behind[behind.size - 3] == -ahead[3] and ahead[ahead.size - 3] == 0.0

  // The first try is upright, which is 90° in the picture.
  turned = (numbers(tab, ".blade", "transform")[2] - 90.0).floor_mod(360.0)
  expect numbers(tab, ".found", "cx")[0].is_near(2.0 * turned, 0.2)
}

test "the bars and the chart's cursor follow the blade" {
  tab = open_settled()
  tab.type("Turn the blade", "45")
  expect numbers(tab, ".cursor", "transform") == [90.0]
  tab.type("Turn the blade", "0")
  expect tab.texts(css(".count.dog")) == ["4 dogs", "28 dogs"]
  expect numbers(tab, ".scale.dog .bar > :first-child", "style").last() == 4.0
  expect numbers(tab, ".scale.dog .bar > :last-child", "style").last() == 28.0
}

test "sliding back to the mark snaps to the cut" {
  tab = open_settled()
  found = tab.value("Turn the blade")
  tab.type("Turn the blade", "10")
  expect tab.count(css(".blade.turning")) == 1
  tab.type("Turn the blade", found)
  expect tab.count(css(".blade.turning")) == 0
}

test "the card follows any piece of the last round, and survives a mend" {
  tab = open_settled()
  tab.click("Cut again")
  tab.click("Cut again")
  finish_search(tab)
  tab.click("Previous piece")
  expect tab.is_visible("piece 4 of 4") and tab.texts(css(".sides span")) == ["emerald", "lime"]
  expect tab.texts(css(".count")) == ["6 cats", "6 cats", "4 dogs", "4 dogs"]
  tab.type("Turn the blade", "180")
  expect tab.count(css(".blade.turning")) == 1 and tab.count(css(".blade.turning.watched")) == 1
  tab.click("Mend")
  expect tab.is_visible("piece 1 of 2") and tab.count(css(".blade.turning")) == 0
}

test "Replay turns the blade again" {
  tab = open_settled()
  tab.click("Replay")
  expect summary(tab) == "Turning the blade…" and tab.value("Turn the blade") == "0"
}

test "the blade turns even in a hairline, which it crosses at a single point" {
  tab = open_settled()
  tab.click("One street")
  tab.click("Cut again")
  tab.click("Cut again")
  tab.type("Turn the blade", "10")
  start = numbers(tab, ".blade.turning", "transform")[2]
  for turn in [30, 60, 150] {
    tab.type("Turn the blade", "{10 + turn}")
    turned = numbers(tab, ".blade.turning", "transform")[2] - start
    expect turned.floor_mod(360.0).is_near(F64(turn), 0.1)
  }
}

fn watched_degrees(tab: BrowserTab) -> F64 { numbers(tab, ".blade.watched", "transform")[2] }

// How far the blade turns when the slider is set, from -180 to 180 degrees.
fn slide_to(tab: BrowserTab, value: Int) -> F64 {
  before = watched_degrees(tab)
  tab.type("Turn the blade", "{value}")
  (watched_degrees(tab) - before + 180.0).floor_mod(360.0) - 180.0
}

test "a blade that settled before its first try keeps its sides when it's turned by hand" {
  tab = open_settled()
  tab.click("Cut again")
  tab.click("Cut again")
  finish_search(tab)
  expect slide_to(tab, slider(tab) + 1).is_near(1.0, 0.6)

  // The chart has moved with the slider, so it's level just where the card finds no fault.
  (ahead, behind) =
    (numbers(tab, ".excess.ahead", "points"), numbers(tab, ".excess.behind", "points"))
  for degrees in 0..=180 by 4 {
    tab.type("Turn the blade", "{degrees}")
    expect (ahead[degrees + 3] != behind[degrees + 3]) == verdict(tab).contains("too many dogs")
  }
}

test "in every piece of every scene, the blade turns from its cut just as far as the slider does" {
  set_time_limit(2m)
  tab = open_settled()
  tab.click(each(Scene.all).title)
  loop {
    tab.press("escape")
    pieces = tab.count(css(".blade"))
    for _ in 0..pieces {
      mark = slider(tab)
      step = if mark < 90 { 20 } else { -20 }
      expect slide_to(tab, mark + step).is_near(F64(step), 0.6)
      if pieces > 1 { tab.click("Next piece") }
    }

    if tab.is_disabled("Cut again") { break }
    tab.click("Cut again")
  }
}

test "at 32 shards, the card names each cut's sides in the colors of its two panes" {
  tab = open_settled(address_of(Scene.siege.town(), 5))
  for piece in 0..16 {
    named = tab.texts(css(".sides span")).filter_map(name => Tint.from_name(name))
    panes = [read_pane(tab, 2 * piece + 1), read_pane(tab, 2 * piece + 2)]
    expect named.map(tint => "{tint.color}") == panes.map(pane => pane.color)
    expect named[0] != named[1]
    tab.click("Next piece")
  }
}
