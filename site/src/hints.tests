// The cook's tip, the chalked plan and the built answer. What they cost is in stars.tests.
import test_tabs { BrowserTab }
import ./paint/layout
import ./player {
  build_answer, chalk_plan, click_cell, color_at, look_at, mended_kitchen, nothing, open_game,
  open_large, point_at, pour_to_end,
}
import ./rules/grid { Cell }
import ./state/playback { Phase }

with test_tabs

test "the first staircase is chalked, and an outline goes when its cup is hung" {
  tab = open_game()

  // This is just above the missing cup in column 11, row 8.
  expect color_at(tab, 565, 438) != nothing
  click_cell(tab, 11, 8)
  expect color_at(tab, 565, 438) == nothing
}

test "help comes a step at a time, and the whole answer earns no star" {
  set_time_limit(120s)
  tab = open_game()
  tab.click("7. Gallery Stairs")
  tab.click("Ask the cook")
  expect color_at(tab, 915, 88) == nothing
  tab.click("Chalk a plan on the wall")
  tab.click("Chalk it")
  expect color_at(tab, 915, 88) != nothing
  tab.click("Have it built for me")
  tab.click("Cancel")
  expect tab.is_disabled("Undo")
  build_answer(tab)
  pour_to_end(tab)
  expect tab.is_visible("7. Gallery Stairs, served")
  tab.click("8. Attic Stairs")
  expect tab.is_visible("Ask the cook")
}

test "a part that's in the plan's way is crossed out, and the plumber can still be sent for" {
  set_time_limit(120s)
  tab = mended_kitchen()
  expect tab.is_disabled("Have it built for me")

  // This gutter takes the Queen's soup. The cross reaches below it.
  tab.click("Gutter")
  click_cell(tab, 1, 4)
  expect not tab.is_disabled("Have it built for me")
  expect color_at(tab, 65, 260) != nothing
  build_answer(tab)
  pour_to_end(tab)
  expect tab.is_visible("Supper is served!")
}

test "the plan is chalked at once whenever it can be asked for, which is unless soup is on its way" {
  set_time_limit(120s)
  phase = each(Phase.all)
  tab = open_game()
  tab.click("7. Gallery Stairs")
  tab.click("Ask the cook")
  if phase != :dry { tab.click("Pour") }
  if phase == :paused { tab.click("Pause") }
  if phase == :over { tab.click("Skip to end") }
  tab.click("Plumb")
  is_locked = phase is :pouring | :paused
  expect tab.is_disabled("Chalk a plan on the wall") == is_locked
  if is_locked { return }
  tab.click("Chalk a plan on the wall")
  if phase == :dry { tab.click("Chalk it") }
  expect color_at(tab, 915, 88) != nothing
}

fn number_at(tab: BrowserTab, column: Int, row: Int) -> List<Text> {
  look_at(tab, layout.number_center(Cell(column, row)), 8)
}

test "a chalked number is the one that's wanted, whatever is under it or pointed at" {
  set_time_limit(120s)
  tab = open_large("3. Library Stairs")
  chalk_plan(tab)
  (fourteen, eight, two) = (number_at(tab, 7, 1), number_at(tab, 3, 5), number_at(tab, 13, 5))
  expect fourteen != eight and eight != two and two != fourteen

  // This cup's bend is 6, and the other's was 4.
  click_cell(tab, 14, 7)
  expect number_at(tab, 14, 7) == eight
  tab.type("Bend", "8")
  expect number_at(tab, 14, 7) != eight

  // The Gallery's wall is bare, and its top cup wants 14 too.
  tab.click("7. Gallery Stairs")
  chalk_plan(tab)
  point_at(tab, 18, 1)
  expect number_at(tab, 18, 1) == fourteen
}

test "a ladle that faces the wrong way has the right way sketched over it" {
  tab = open_game()
  click_cell(tab, 4, 3)
  tab.click("Flip")
  tab.press("escape")

  // This is on the counterweight of a ladle that faces left, and outside the chalked square.
  expect color_at(tab, 252, 204) != "#000000"
}
