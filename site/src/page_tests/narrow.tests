// The page on the narrowest screen that it's made for.
import test_tabs { BrowserTab, css, wait }
import ./helpers/actions { draw, open_on_screen }

with test_tabs

fn expect_on_screen(tab: BrowserTab) {
  wait(200ms)
  expect not tab.overflows_horizontally(css("html"))
  counts = tab.bounding_boxes(css(".count"))
  expect counts.size == 4
  for box in counts + ["Mend", "Lined up"].map(button => tab.bounding_box(button)) {
    expect box.x >= 0.0 and box.x + box.width <= 320.0
  }
}

test "the cards fit a touch screen 320 wide, in every round and layout and with the knife out" {
  set_time_limit(2m)
  tab = open_on_screen("/", 320, 640, is_touch: true)
  for rounds in 1..=5 {
    if rounds > 1 { tab.click("Cut again") }
    for layout in ["Apart", "Lined up", "Whole"] {
      tab.click(layout)
      expect_on_screen(tab)
    }

    if rounds == 5 {
      tab.click("Previous piece")
      expect tab.is_visible("piece 16 of 16")
      expect_on_screen(tab)
    }

    tab.click("Knife")
    draw(tab, -400, 0, 400, 0)
    expect_on_screen(tab)
    tab.click("Move")
  }
}
