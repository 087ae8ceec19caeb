// What a tap and a drag with Erase each remove.
import test_tabs { BrowserTab }
import ./map/point { Point }
import ./reading { census, drag_through, map, open_on_screen, positions }

with test_tabs

// How many of the map's units one pixel of the screen is.
fn pixel(tab: BrowserTab) -> F64 { 1000.0 / tab.bounding_box(map()).width }

test "a finger that slips or trembles as it taps erases just the one cat" {
  tab = open_on_screen("/", 390, 844, is_touch: true)
  tab.click("Erase")
  cat = Point { x: -118.0, y: -52.0 }
  others = positions(tab).filter(at => at != cat)
  expect others.size == 79
  slips: List<List<Int>> = [[1, 2, 3], [1, 0].repeat(5)]
  for slip in slips {
    tab.finger_down(map(), cat.x, cat.y)
    for pixels in slip {
      tab.finger_move(map(), cat.x + F64(pixels) * pixel(tab), cat.y)
    }

    tab.finger_up()
    expect positions(tab) == others
    tab.click("Undo")
    expect census(tab) == (48, 32) and tab.is_disabled("Undo")
  }
}

test "a click that slips 9 pixels erases one cat, and a drag erases a row of them in one step" {
  tab = open_on_screen("/?map=dwdweqdw8cdwjgdw-dwjgdw8c&rounds=1", 1280, 900)
  tab.click("Erase")
  homes = positions(tab)
  drag_through(tab, List.filled_by(10, i => Point { x: 8.0 + F64(i) * pixel(tab) }))
  tab.pointer_up()
  expect homes[0] == Point {} and positions(tab) == homes[1..]
  tab.click("Undo")

  stride = 3.0 * pixel(tab)
  steps = (400.0 / stride).ceil().to_int_clamped()
  drag_through(tab, List.filled_by(steps + 1, i => Point { x: F64(i) * stride - 200.0 }))
  tab.pointer_up()
  expect census(tab) == (0, 2)
  tab.click("Undo")
  expect positions(tab) == homes and tab.is_disabled("Undo")
}
