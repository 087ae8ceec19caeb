// The note that names the shards which the lead hides.
import test_tabs { BrowserTab, css }
import ./reading { finish_search, open_settled }

with test_tabs

fn note(tab: BrowserTab) -> Text { tab.texts(css(".too-thin")).join("") }

test "the note names a street's hairlines, and only in the whole window" {
  tab = open_settled()
  tab.click("One street")
  expect note(tab) == ""
  tab.click("Cut again")
  finish_search(tab)
  expect note(tab) == "2 shards are too thin to show here: ruby and emerald. Apart shows them."
  tab.click("Cut again")
  six = "6 shards are too thin to show here: ruby, copper, orchid, sapphire, emerald and lime."
  for layout in ["Apart", "Lined up"] {
    tab.click(layout)
    expect note(tab) == ""
    tab.click("Whole")
    expect note(tab) == "{six} Apart shows them."
  }
}

test "the first town has no note at any number of shards" {
  tab = open_settled()
  for rounds in 1..=5 {
    expect tab.count(css(".pane")) == 1 << rounds and note(tab) == ""
    tab.press("x")
    finish_search(tab)
  }
}
