// Plumbing by the keyboard.
import test_tabs { css }
import ./player { click_cell, open_game, pour_to_end, press_all, spare_cups, under_cursor }

with test_tabs

test "a part can be hung, adjusted and removed without a pointer" {
  tab = open_game()
  tab.focus(css("#wall"))
  press_all(tab, "right enter ] ] [")
  expect under_cursor(tab) == "Column 4, row 2: Cup B" and tab.value("Bend") == "7"
  tab.press("x")
  expect under_cursor(tab) == "Column 4, row 2: open wall"
  tab.press("ctrl+z")
  expect spare_cups(tab) == "2 left"
}

test "holding Enter drags, and Escape calls the drag off" {
  tab = open_game()
  tab.focus(css("#wall"))
  press_all(tab, "3 right")
  tab.key_down("enter")
  press_all(tab, "right right escape")
  tab.key_up("enter")
  expect tab.is_disabled("Undo")
  tab.key_down("enter")
  press_all(tab, "left left")
  tab.key_up("enter")
  expect tab.is_visible("Carries soup to the left.")
}

test "no key changes the plumbing during a pour" {
  tab = open_game()
  tab.focus(css("#wall"))
  press_all(tab, "right enter p ] x ctrl+z m")
  expect spare_cups(tab) == "2 left" and tab.value("Bend") == "6"
}

test "no key flips a part, or redoes a change, in a pour that's wound back" {
  tab = open_game()
  tab.focus(css("#wall"))
  press_all(tab, "3 right enter f ctrl+z")
  pour_to_end(tab)
  tab.type("Time", "30")
  tab.focus(css("#wall"))
  tab.press(each("f", "ctrl+shift+z"))
  expect tab.is_visible("The soup's on its way! Mop up before you change the plumbing.")
  tab.click("Mop up")
  expect tab.is_visible("Carries soup to the right.")
  tab.click("Redo")
  expect tab.is_visible("Carries soup to the left.")
}

test "the ] key stops at the highest bend, and a press that changes nothing isn't a step to undo" {
  tab = open_game()
  click_cell(tab, 2, 1)
  press_all(tab, "] ] ] ] ]")
  expect tab.value("Bend") == "18"
  for _ in 0..4 { tab.click("Undo") }
  expect tab.value("Bend") == "14" and tab.is_disabled("Undo")
}

test "Delete and Backspace each remove the part that has been clicked" {
  tab = open_game()
  click_cell(tab, 2, 1)
  tab.press("delete")
  expect spare_cups(tab) == "4 left"
  click_cell(tab, 1, 3)
  tab.press("backspace")
  expect spare_cups(tab) == "5 left"
}
