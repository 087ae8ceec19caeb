// The example in README.md, step by step. The other tests of the page are in page_tests/.
import test_tabs
import ./page_tests/helpers/actions { finish_search, open_settled }
import ./page_tests/helpers/addresses { rows }
import ./page_tests/helpers/readings { credit, summary, verdict }

with test_tabs

test "the README's example runs as shown" {
  tab = open_settled(rows)
  expect summary(tab) == "2 shards, each with 2 cats and 2 dogs"
  tab.click("Cut again")
  finish_search(tab)
  expect summary(tab) == "4 shards, each with 1 cat and 1 dog"
  for control in ["Lined up", "Mend"] { tab.click(control) }
  for key in ["k", "right"] { tab.press(key) }
  expect verdict(tab)
    == "Not fair: 2 cats too many in ruby, above the line, and 2 dogs too many in sapphire, below the line."
  for key in ["left", "down"] { tab.press(key) }
  expect verdict(tab) == "That's fair. It halves both."
  tab.press("enter")
  expect credit(tab) == "1 of 1 cuts is yours."
}
