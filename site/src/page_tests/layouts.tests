// Apart and Lined up.
import test_tabs { BrowserTab, css, wait }
import ../map/scenes { Scene }
import ../map/towns { full_town, long_street }
import ../picture/tints { Tint }
import ./helpers/actions { click_at, finish_search, map, open_settled }
import ./helpers/addresses { address_of }
import ./helpers/fair_picture { expect_fair }
import ./helpers/readings { is_pressed, numbers, positions, read_pane, summary }

with test_tabs

test "each of sixteen panes is drawn round three cats and two dogs, whole or apart" {
  tab = open_settled()
  for _ in 0..3 { tab.click("Cut again") }
  tab.click(each("Whole", "Apart"))
  dots = positions(tab)
  panes = List.filled_by(16, i => read_pane(tab, i + 1))
  for pane in panes {
    expect dots[..48].count(at => pane.touches(at)) == 3
    expect dots[48..].count(at => pane.touches(at)) == 2
  }

  expect dots.all(at => panes.count(pane => pane.touches(at)) == 1)
}

test "two hairlines on the same street drift apart" {
  tab = open_settled()
  tab.click("One street")
  tab.click("Cut again")
  tab.click("Apart")
  (first, last) = (read_pane(tab, 1).corners, read_pane(tab, 4).corners)
  expect first.size == 2 and last.size == 2
  expect first.all(end => last.all(other => (end - other).length() > 15.0))
}

// In each of these, shards that drift straight outward bring two faces too close together.
const crowded_links: List<Text> = [
  "/?map=esmqcko0ad9deaidc6h2egk449eca1i2funx94ivd2ijg6hk948zgjnxksfudclxg4etchdnl7izf8is9ci5kt7ye79vktablifim4dafjfjh5jzcccnf7cvjhg3gkc1fmdfm9dz-ajekb7i19tgldccve8hlaiixd4gnb9fqdnh7d8euauh9b1f2e3dwbiei7xed8pap8yg06o7zcyhc7vf26vcb86bliiaciw999jcw7g84dadlcyb5acaw9tbp9mb0beabecf0be8pcgec997mb4dmdxfkaa8law7hbqf7ctbvb5c1dyd7afdq91bgdgc6a8g09oa2&rounds=5",
  "/?map=9gdwdwf078f0dwdwbof0csdwakdw8cdw9gf078dw-f0f0csf0bodwf0dwg4dw8cf0&rounds=4",
  address_of(Scene.rivals.town(), 4),
  address_of(Scene.rivals.town(), 5),
  address_of(Scene.lopsided.town(), 5),
]

test "Apart draws no face over another, and leaves the shares as they were" {
  set_time_limit(2m)
  (at, faces, shares) = each(
    (0, 83, "32 shards, each with 1 or 2 cats and 1 or 2 dogs"),
    (1, 16, "16 shards, each with 0 or 1 cat and 0 or 1 dog"),
    (2, 80, "16 shards, each with 4 cats and 1 dog"),
    (3, 80, "32 shards, each with 2 cats and 0 or 1 dog"),
    (4, 80, "32 shards, each with 1 or 2 cats and 1 dog"),
  )
  tab = open_settled(crowded_links[at])
  tab.click("Apart")
  dots = positions(tab)
  expect dots.size == faces and summary(tab) == shares
  scale = numbers(tab, ".dots > :first-child", "style")[3]
  for i, dot in dots {
    for other in dots[..i] { expect (dot - other).length() > 25.0 * scale - 0.000_001 }
  }
}

test "in the line-up, the dots on each card are those that its captions count" {
  tab = open_settled()
  tab.click("Cut again")
  tab.click("Cut again")
  tab.click("Lined up")
  one_card: List<Text> = ["6 cats", "4 dogs"]
  expect tab.texts(css(".holds")) == one_card.repeat(8)

  // There are two rows of four cards.
  cards =
    positions(tab).map(at => ((at.x + 500.0) / 250.0).floor() + if at.y > 0.0 { 4.0 } else { 0.0 })
  for card in 0..8 {
    expect cards[..48].count(it => it == F64(card)) == 6
    expect cards[48..].count(it => it == F64(card)) == 4
  }

  expect Set.of(positions(tab).map(at => "{at}")).size == 80
}

test "shards drift away from each other, and a click on them brings every dot home" {
  tab = open_settled()
  homes = positions(tab)
  tab.click("Cats")
  tab.click("Apart")
  for i, at in positions(tab) { expect at != homes[i] }
  click_at(tab, 0.0, 410.0)
  expect is_pressed(tab, "Whole")
  expect positions(tab) == homes and tab.count(css(".dot")) == 80
}

test "a line-up closes for the next search, and then opens with the new shards" {
  tab = open_settled()
  tab.click("Lined up")
  expect tab.count(css(".share")) == 2
  tab.click("Cut again")
  expect tab.count(css(".share")) == 0 and tab.count(css(".blade.turning")) == 2
  finish_search(tab)
  expect tab.count(css(".share")) == 4
}

fn line_up_on_a_phone() -> BrowserTab {
  tab = open_settled(address_of(Scene.lopsided.town(), 5))
  tab.resize(390, 844)
  tab.click("Lined up")
  wait(2s)
  tab
}

test "each of 32 cards gives the name of its own shard's tint" {
  tab = line_up_on_a_phone()
  tints = tab.texts(css(".share .name")).filter_map(name => Tint.from_name(name))
  expect Set.of(tints).size == 32 and tints[0] == :ruby
  for i, tint in tints { expect read_pane(tab, i + 1).color == "{tint.color}" }
  expect_fair(tab, Scene.lopsided.town().crowd)
}

fn expect_legible(tab: BrowserTab) {
  pixels = tab.bounding_box(map()).width / 1000.0
  for sized in [".cards", ".share:first-child .area"] {
    expect numbers(tab, sized, "font-size")[0] * pixels >= 10.0
  }

  cards = tab.bounding_boxes(css(".share rect"))
  captions = tab.bounding_boxes(css(".share text"))
  expect captions.size == 4 * cards.size
  for i, caption in captions {
    card = cards[i / 4]
    expect caption.height >= 10.0
    expect card.x <= caption.x and caption.x + caption.width <= card.x + card.width
    expect card.y <= caption.y and caption.y + caption.height <= card.y + card.height
  }

  expect not tab.overflows_horizontally(css("html, .view"))
}

test "no caption is under 10 pixels high or outside its card, at any size or number of shards" {
  set_time_limit(2m)
  town = each(Scene.lopsided.town(), full_town(), long_street(3))
  tab = open_settled(address_of(town, 5))
  tab.click("Lined up")
  for _ in 0..5 {
    for (width, height) in [(320, 568), (390, 844), (1000, 640), (1280, 660), (1400, 900)] {
      tab.resize(width, height)
      wait(200ms)
      expect_legible(tab)
    }

    tab.press("m")
  }
}

test "a tall line-up scrolls to its last card, and a tap gathers it but a swipe doesn't" {
  tab = line_up_on_a_phone()
  view = tab.bounding_box(css(".view"))
  expect view.height.is_near(view.width, 0.5) and tab.is_visible("Scroll the cards to see all 32.")
  tab.finger_down(map(), 0.0, 0.0)
  tab.cancel_touch()
  tab.scroll_by(css(".view"), 0.0, 2000.0)
  wait(1s)
  last = tab.bounding_box(css(".share:last-child rect"))
  expect last.y + last.height <= tab.bounding_box(css(".view")).y + view.height
  tab.tap(css(".share:last-child rect"))
  expect is_pressed(tab, "Whole")
  expect tab.bounding_box(map()) == tab.bounding_box(css(".view"))
}

test "of two fingers on a tall line-up, only the later can tap it, and only if it's lifted first" {
  tab = line_up_on_a_phone()
  for (lifted, layout) in [([1, 2], "Lined up"), ([2, 1], "Whole")] {
    for finger in [1, 2] {
      tab.finger_down(map(), 100.0 * F64(finger), 0.0, finger: finger)
    }

    for finger in lifted { tab.finger_up(finger: finger) }
    expect is_pressed(tab, layout)
  }
}
