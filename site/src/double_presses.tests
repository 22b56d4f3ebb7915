// Double clicks and double taps, whose first half uncovers something else.
import test_tabs { BrowserTab, css, wait }
import ./player {
  ask_for_plan, awards, chalk_plan, click_cell, mended_kitchen, one_chance, open_game, point_at,
  pour_to_end, saved, spare_cups, start_over, under_cursor,
}

with test_tabs

test "a double click on Build it builds the answer, and no more" {
  set_time_limit(120s)
  tab = open_game()
  tab.resize(1920, 1000)
  tab.click("9. Grand Stairs")
  chalk_plan(tab)
  tab.click("Have it built for me")
  tab.double_click("Build it")
  point_at(tab, 16, 8)
  expect under_cursor(tab) == "Column 17, row 9: open wall"
  pour_to_end(tab)
  expect tab.is_visible("Supper is served!") and awards(tab) == ["✓"]
}

test "a double click on Put it back hangs no cup, and is one step to undo" {
  tab = mended_kitchen()
  tab.click("Start over")
  tab.double_click("Put it back")
  point_at(tab, 18, 8)
  expect spare_cups(tab) == "3 left"
  expect under_cursor(tab) == "Column 19, row 9: open wall"
  tab.click("Undo")
  expect spare_cups(tab) == "0 left"
}

test "a double click on Cancel erases nothing" {
  tab = open_game()
  tab.click("3. Library Stairs")
  tab.click("Erase")
  ask_for_plan(tab)
  tab.double_click("Cancel")
  point_at(tab, 16, 8)
  expect under_cursor(tab) == "Column 17, row 9: Cup I"
  expect tab.is_disabled("Undo") and tab.is_visible(one_chance)
}

// What a press takes away. How to play is also closed by a press outside it, over anything at all.
type Cover =
  | start_over(answer: Text)
  | plan(answer: Text)
  | answer(answer: Text)
  | help
  | help_over(target: Text)
  | notice
  | small_wall

fn middle_of(tab: BrowserTab, target: Str) -> (F64, F64) {
  box = tab.bounding_box(target)
  (box.x + box.width / 2.0, box.y + box.height / 2.0)
}

// Puts up the cover, and returns the point in the window at which to press it.
fn put_up(tab: BrowserTab, cover: Cover) -> (F64, F64) {
  match cover {
    :start_over(button) => {
      tab.click("Start over")
      middle_of(tab, button)
    }
    :plan(button) => {
      tab.click("7. Gallery Stairs")
      ask_for_plan(tab)
      middle_of(tab, button)
    }
    :answer(button) => {
      tab.click("Have it built for me")
      middle_of(tab, button)
    }
    :help => {
      tab.resize(900, 500)
      tab.click("How to play")
      tab.focus("Back to the stairs")
      middle_of(tab, "Back to the stairs")
    }
    :help_over(target) => {
      if target == "Time" { pour_to_end(tab) }
      box = tab.bounding_box(target)
      tab.click("How to play")
      (box.x + 20.0, box.y + box.height * 0.3)
    }
    :notice => {
      tab.resize(900, 400)
      click_cell(tab, 0, 0)
      middle_of(tab, css(".toast button"))
    }
    :small_wall => {
      tab.resize(360, 800)
      middle_of(tab, "Enlarge the stairs")
    }
  }
}

// The element that a press can reach, and where this point of the window is in it.
fn surface(tab: BrowserTab, x: F64, y: F64) -> (Text, F64, F64) {
  target = if tab.count(css("dialog")) > 0 { css("dialog") } else { css("html") }
  box = tab.bounding_box(target)
  (target, x - box.x, y - box.y)
}

fn tap_at(tab: BrowserTab, x: F64, y: F64) {
  (target, across, down) = surface(tab, x, y)
  tab.finger_down(target, across, down)
  tab.finger_up()
}

// All that's shown and saved after one press or two. A finger never lands quite where it did.
fn after_presses(cover: Cover, is_finger: Bool, is_double: Bool) -> (Text, Text?) {
  tab = open_game(browser: "{is_double}")
  tab.resize(1700, 900)
  click_cell(tab, 5, 5)
  (x, y) = put_up(tab, cover)
  wait(1s)
  if is_finger {
    tap_at(tab, x, y)
    if is_double { tap_at(tab, x + 9.0, y + 5.0) }
  } else {
    (target, across, down) = surface(tab, x, y)
    tab.point_at(target, across, down)
    if is_double {
      tab.double_click(target)
    } else {
      tab.pointer_down()
      tab.pointer_up()
    }
  }

  wait(1s)

  // The screen says which cell the pointer is over, so that's moved off the wall.
  tab.hover(css("h1"))
  seen = (tab.screen(), saved(tab))
  tab.close()
  seen
}

test "a double press does just what a single one does, whatever the first half uncovers" {
  set_time_limit(300s)
  is_finger = each(false, true)
  cover: Cover = each(
    :start_over("Put it back"),
    :start_over("Cancel"),
    :plan("Chalk it"),
    :answer("Build it"),
    :help,
    :help_over(css("#wall")),
    :help_over("Bend"),
    :help_over("Time"),
    :help_over("Pour"),
    :notice,
    :small_wall,
  )
  expect after_presses(cover, is_finger, true) == after_presses(cover, is_finger, false)
}

test "quick clicks on the wall all count, even straight after a dialog" {
  tab = mended_kitchen()
  start_over(tab)
  for column in [17, 18, 19] { click_cell(tab, column, 7) }
  expect spare_cups(tab) == "0 left"
  tab.click("Start over")
  (x, y) = middle_of(tab, "Put it back")
  tab.click("Put it back")
  wait(600ms)
  tap_at(tab, x, y)
  expect spare_cups(tab) == "2 left"
  tab.press("5")
  tap_at(tab, x, y)
  expect spare_cups(tab) == "3 left"
}
