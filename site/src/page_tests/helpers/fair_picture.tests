// Holds the whole picture, as it's read back from the page, to the brief's rules.
import test_tabs { BrowserTab, css }
import ../../map/point { Point }
import ../../picture/judge { Picture, blur, expect_even }
import ../../picture/tints { Tint }
import ../../rules/plane { Crowd }
import ./readings { has_grid, numbers, read_picture, read_scale, summary }

// Checks a page whose blades are at rest, in any layout. It gives the pane that has each dot.
pub fn expect_fair(tab: BrowserTab, crowd: Crowd) -> ignorable List<Int> {
  picture = read_picture(tab)
  expect picture.dots.count(dot => dot.is_cat) == crowd.cats.size
  expect picture.dots.count(dot => not dot.is_cat) == crowd.dogs.size
  is_lined_up = tab.count(css("#map.layout-lined_up")) == 1
  owners = if is_lined_up { owners_by_card(tab, picture) } else { picture.owners() }
  shares = picture.shares(owners)
  expect_even(shares)
  (cats, dogs) = (wording(shares.map(it => it.0), "cat"), wording(shares.map(it => it.1), "dog"))
  expect summary(tab) == "{shares.size} shards, each with {cats} and {dogs}"
  is_whole = tab.count(css("#map.layout-whole")) == 1
  named = tab.texts(css(".too-thin .tint")).filter_map(name => Tint.from_name(name))
  expect tab.is_visible(css(".too-thin")) == (is_whole and not named.is_empty())
  dots = crowd.cats + crowd.dogs
  is_squared = not dots.is_empty() and dots.all(dot => dot.x % 40 == 0 and dot.y % 40 == 0)
  expect has_grid(tab) == (is_whole and is_squared)
  if is_lined_up {
    expect tab.texts(css(".holds.cat")) == shares.map(it => wording([it.0], "cat"))
    expect tab.texts(css(".holds.dog")) == shares.map(it => wording([it.1], "dog"))
  } else if is_whole {
    picture.expect_named(named.map(tint => "{tint.color}"))
    expect picture.dots.map(dot => dot.at) == dots.map(point.of_dot)
    for piece in 0..shares.size / 2 { expect_halved(tab, picture, owners, piece) }
  } else {
    picture.expect_roomy(read_scale(tab))
  }

  owners
}

fn wording(counts: [Int], noun: Str) -> Text {
  (fewest, most) = (counts.min() else 0, counts.max() else 0)
  "{if fewest < most { "{fewest} or " } else { "" }}{most} {noun}{if most == 1 { "" } else { "s" }}"
}

// A piece's blade has at most half of each kind strictly on each side, and parts its two panes.
fn expect_halved(tab: BrowserTab, picture: Picture, owners: [Int], piece: Int) {
  blade = "#map > :nth-child({piece + 1} of .blade)"
  [x, y, degrees, ..] = numbers(tab, blade, "transform") else panic("the blade has no place")
  for is_cat in [true, false] {
    var leads = List<F64>()
    for i, dot in picture.dots {
      if dot.is_cat != is_cat or owners[i] / 2 != piece { continue }
      lead = -(dot.at - Point { x, y }).turned(-degrees).y
      expect if owners[i] % 2 == 0 { lead < blur } else { lead > -blur }
      leads.push(lead)
    }

    expect 2 * leads.count(lead => lead > blur) <= leads.size
    expect 2 * leads.count(lead => lead < -blur) <= leads.size
  }
}

// In the line-up, a dot belongs to the pane that it shares a card with.
fn owners_by_card(tab: BrowserTab, picture: Picture) -> List<Int> {
  expect tab.count(css(".share")) == picture.panes.size
  [width] = numbers(tab, ".share:first-child rect", "width") else panic("the card has no width")
  [height] = numbers(tab, ".share:first-child rect", "height") else panic("the card has no height")
  var owners = List.filled(picture.dots.size, -1)
  for card, pane in picture.panes {
    [x, y] = numbers(tab, ".share:nth-child({card + 1})", "transform") else panic("it has no place")
    expect pane.corners.all(at => (at.x - x).abs() < width / 2.0 and y < at.y < y + height)
    for i, dot in picture.dots {
      if (dot.at.x - x).abs() < width / 2.0 and y < dot.at.y < y + height { owners[i] = card }
    }
  }

  expect not owners.has(-1)
  expect Set.of(picture.dots.map(dot => "{dot.at}")).size == picture.dots.size
  owners
}
