// Scrolling by touch, on screens of all shapes.
import test_tabs { BrowserTab, css }
import ./player { awards, open_on_touch_screen, spare_cups, tap_cell }

with test_tabs

// The finger goes down this far into the target, and moves by this much.
fn swipe(tab: BrowserTab, target: Str, from: (F64, F64), by: (F64, F64)) {
  tab.finger_down(target, from.0, from.1)
  tab.finger_move(target, from.0 + by.0, from.1 + by.1)
  tab.finger_up()
}

fn shows_pour(tab: BrowserTab, height: Int) -> Bool {
  pour = tab.bounding_box("Pour")
  0.0 <= pour.y and pour.y + pour.height <= F64(height)
}

test "on a phone that's sideways, swipes up the wall reach Pour, and taps earn the star" {
  set_time_limit(120s)
  (width, height) = each((844, 390), (667, 375), (932, 430))
  tab = open_on_touch_screen(width, height)
  for _ in 0..3 {
    if shows_pour(tab, height) { break }
    wall = tab.bounding_box(css("#wall"))
    swipe(tab, css("#wall"), (wall.width * 0.7, F64(height) - 40.0 - wall.y), (0, -150))
  }

  expect shows_pour(tab, height) and spare_cups(tab) == "3 left" and tab.is_disabled("Undo")
  for (column, row) in [(5, 5), (11, 8), (15, 10)] { tap_cell(tab, column, row) }
  tab.tap("Pour")
  tab.tap("Skip to end")
  expect awards(tab) == ["★"]
}
