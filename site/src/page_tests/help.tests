// The Help dialog.
import test_tabs { role }
import ./helpers/actions { open_settled }
import ./helpers/addresses { rows }

with test_tabs

test "the help opens and closes" {
  tab = open_settled()
  tab.click("Help")
  expect tab.is_visible(role(:dialog, "How it works"))
  tab.click("Close")
  expect not tab.is_visible(role(:dialog, "How it works"))
}

test "Help explains the knife, by touch and by keys" {
  tab = open_settled(rows)
  for control in ["Knife", "Help"] { tab.click(control) }
  for words in ["or a finger", "Pick up the knife", "Space changes ends"] {
    expect tab.has_text(role(:dialog, "How it works"), words)
  }
}

test "Help says what the button does" {
  tab = open_settled(rows)
  tab.click("Help")
  expect tab.has_text(role(:dialog, "How it works"), "Snap to grid moves each dot to the nearest")
}
