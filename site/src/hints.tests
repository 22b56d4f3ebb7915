import test_tabs
import ./player { click_cell, color_at, open_game, pour_to_end }

with test_tabs

const nothing = "#000000"

test "the first staircase is chalked, and a mark goes when its cup is hung" {
  tab = open_game()

  // This is just above the missing cup in column 11, row 8.
  expect color_at(tab, 565, 438) != nothing
  click_cell(tab, 11, 8)
  expect color_at(tab, 565, 438) == nothing
}

test "help comes a step at a time, and the whole answer earns no star" {
  tab = open_game()
  tab.click("7. Gallery Stairs")
  tab.click("Ask the cook")
  expect color_at(tab, 915, 88) == nothing
  tab.click("Chalk a plan on the wall")
  expect color_at(tab, 915, 88) != nothing
  tab.click("Have it built for me (no star)")
  pour_to_end(tab)
  expect tab.is_visible("7. Gallery Stairs, served")
  tab.click("8. Attic Stairs")
  expect tab.is_visible("Ask the cook")
}
