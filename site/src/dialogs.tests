// Double clicks and double taps, whose first half uncovers something else.
import test_tabs { css }
import ./player { awards, mended_kitchen, open_game, point_at, pour_to_end, spare_cups }

with test_tabs

test "a double click on Build it builds the answer, and no more" {
  set_time_limit(120s)
  tab = open_game()
  tab.resize(1920, 1000)
  for button in ["9. Grand Stairs", "Ask the cook", "Chalk a plan on the wall", "Chalk it"] {
    tab.click(button)
  }

  tab.click("Have it built for me")
  tab.double_click("Build it")
  point_at(tab, 16, 8)
  expect tab.texts(css("#cursor")) == ["Column 17, row 9: open wall"]
  pour_to_end(tab)
  expect tab.is_visible("Supper is served!") and awards(tab) == ["✓"]
}

test "a double click on Put it back hangs no cup, and is one step to undo" {
  tab = mended_kitchen()
  tab.click("Start over")
  tab.double_click("Put it back")
  point_at(tab, 18, 8)
  expect spare_cups(tab) == "3 left"
  expect tab.texts(css("#cursor")) == ["Column 19, row 9: open wall"]
  tab.click("Undo")
  expect spare_cups(tab) == "0 left"
}

test "a double click on Cancel erases nothing" {
  tab = open_game()
  for button in ["3. Library Stairs", "Erase", "Ask the cook", "Chalk a plan on the wall"] {
    tab.click(button)
  }

  tab.double_click("Cancel")
  point_at(tab, 16, 8)
  expect tab.texts(css("#cursor")) == ["Column 17, row 9: Cup I"]
  expect tab.is_disabled("Undo") and tab.is_visible(player.one_chance)
}
