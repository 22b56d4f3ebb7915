// Scrolling by touch, on screens of all shapes.
import test_tabs { BrowserTab, css, wait }
import ./player { awards, middle, open_on_touch_screen, saved, spare_cups, tap_cell, touch_cell }

with test_tabs

// The finger goes down this far into the target, and moves by this much.
fn swipe(tab: BrowserTab, target: Str, from: (F64, F64), by: (F64, F64)) {
  tab.finger_down(target, from.0, from.1)
  tab.finger_move(target, from.0 + by.0, from.1 + by.1)
  tab.finger_up()
}

fn shows_pour(tab: BrowserTab, height: Int) -> Bool {
  pour = tab.bounding_box("Pour")
  0.0 <= pour.y and pour.y + pour.height <= F64(height)
}

test "on a phone that's sideways, swipes up the wall reach Pour, and taps earn the star" {
  set_time_limit(120s)
  (width, height) = each((844, 390), (667, 375), (932, 430))
  tab = open_on_touch_screen(width, height)
  for _ in 0..3 {
    if shows_pour(tab, height) { break }
    wall = tab.bounding_box(css("#wall"))
    lowest = min(wall.height, F64(height) - wall.y)
    swipe(tab, css("#wall"), (wall.width * 0.7, lowest - 40.0), (0, -150))
  }

  expect shows_pour(tab, height) and spare_cups(tab) == "3 left" and tab.is_disabled("Undo")
  for (column, row) in [(5, 5), (11, 8), (15, 10)] { tap_cell(tab, column, row) }
  tab.tap("Pour")
  tab.tap("Skip to end")
  expect awards(tab) == ["★"]
}

fn page_top(tab: BrowserTab) -> F64 { tab.bounding_box(css("html")).y }

// The window changes shape while the page is open, as it does when a phone is turned.
test "a swipe on the wall scrolls wherever Pour is off the screen, and is a drag elsewhere" {
  set_time_limit(240s)
  width = each(320, 390, 667, 701, 844, 1024, 1031, 1366)
  tab = open_on_touch_screen(width, 1200)
  tab.tap("7. Gallery Stairs")
  tab.tap("Gutter")
  for height in [320, 430, 560, 664, 768, 1024] {
    tab.resize(width, height)
    tab.hover(css("h1"))
    tab.scroll_by(css("h1"), 0, -100)
    wait(300ms)
    (fits, before) = (shows_pour(tab, height), saved(tab))
    swipe(tab, css("#wall"), middle(tab, 12, 2), (-90, 0))
    expect (saved(tab) != before) == fits
    if fits { tab.press("ctrl+z") }
    before_upward = saved(tab)
    swipe(tab, css("#wall"), middle(tab, 12, 3), (0, -35))
    expect (saved(tab) != before_upward) == fits and (page_top(tab) == 0.0) == fits
    if fits { tab.press("ctrl+z") }
  }
}

test "a swipe that scrolls changes nothing, whatever it starts on" {
  set_time_limit(240s)
  (width, height) = each((844, 390), (390, 400))
  tab = open_on_touch_screen(width, height)
  tap_cell(tab, 5, 5)
  tab.tap("Erase")
  before = saved(tab)
  for target in [css("#wall"), "Bend", "Remove", "Undo", "Start over", "Pour"] {
    tab.hover(target)
    (box, top) = (tab.bounding_box(target), page_top(tab))

    // A finger can't reach past the window's last whole pixel.
    has_room_to_go_down = top < -60.0 and box.y + box.height / 2.0 + 60.0 <= F64(height - 1)
    swipe(
      tab,
      target,
      (box.width * 0.8, box.height / 2.0),
      (0, if has_room_to_go_down { 60 } else { -60 }),
    )
    expect page_top(tab) != top and saved(tab) == before and tab.value("Bend") == "6"
  }

  tab.tap("Undo")
  expect tab.is_disabled("Undo")
}

test "where swipes scroll, a finger can still lay gutters either way, and set and erase parts" {
  set_time_limit(120s)
  tab = open_on_touch_screen(844, 390)
  tab.tap("Gutter")
  tap_cell(tab, 12, 2)
  expect tab.is_visible("Carries soup to the right.")
  tab.tap("Flip")
  tap_cell(tab, 11, 2)
  expect tab.is_visible("Carries soup to the left.")
  tap_cell(tab, 1, 3)
  slider = tab.bounding_box("Bend")
  swipe(tab, "Bend", (slider.width / 2.0, slider.height / 2.0), (slider.width / 2.0, 0))
  expect tab.has_text(css(".inspector"), "until it has 18 spoonfuls")
  tab.finger_down("Bend", 8, slider.height / 2.0)
  tab.finger_up()
  expect tab.has_text(css(".inspector"), "until it has 1 spoonful,")
  for bend in ["18", "6"] {
    tab.tap("Undo")
    expect tab.value("Bend") == bend
  }

  tab.tap("Erase")
  tap_cell(tab, 1, 3)
  expect spare_cups(tab) == "4 left"
}

test "a swipe on stairs that are enlarged scrolls them, and changes nothing" {
  set_time_limit(120s)
  tab = open_on_touch_screen(390, 1200)
  tab.tap("Enlarge the stairs")
  wait(1s)
  left = tab.bounding_box(css("#wall")).x
  swipe(tab, css("#wall"), middle(tab, 8, 2), (-90, 0))
  expect tab.bounding_box(css("#wall")).x < left and tab.is_disabled("Undo")
}

test "a second finger on the wall calls off what the first had begun" {
  tab = open_on_touch_screen(1280, 800)
  touch_cell(tab, 12, 2)
  touch_cell(tab, 16, 2, finger: 2)
  for finger in [1, 2] { tab.finger_up(finger: finger) }
  expect spare_cups(tab) == "3 left" and tab.is_disabled("Undo")
}
