// Going from one staircase to another.
import test_tabs { css }
import ./player { click_cell, drag, open_game, pour_to_end, spare_cups, store_logbook }
import ./rules/castle { suppers }
import ./rules/logbook { Logbook }

with test_tabs

test "another staircase has none of this one's pour, charts or undo" {
  tab = open_game()
  click_cell(tab, 5, 5)
  tab.click("Pour")
  tab.click("7. Gallery Stairs")
  expect spare_cups(tab) == "4 left" and tab.is_disabled("Undo") and tab.is_disabled("Mop up")
  tab.click("Cup charts")
  expect tab.is_visible("Pour the soup, and the levels will be charted here.")
  tab.reload()
  expect tab.texts(css("h2")) == ["The Gallery Stairs"]
  tab.click("1. Kitchen Stairs")
  expect spare_cups(tab) == "2 left"
}

test "the Scullery opens with a ladle in hand, since it has no cups" {
  tab = open_game()
  tab.click("2. Scullery Stairs")
  tab.reload()
  expect tab.attribute("Ladle", "aria-pressed") == "true"
}

test "the Scullery can be finished by hand" {
  set_time_limit(120s)
  tab = open_game()
  tab.click("2. Scullery Stairs")
  click_cell(tab, 6, 8)
  tab.type("Counterweight", "5")
  click_cell(tab, 4, 9)
  click_cell(tab, 2, 10)
  tab.click("Gutter")
  drag(tab, (6, 9), (5, 9))
  drag(tab, (4, 10), (3, 10))
  pour_to_end(tab)
  expect tab.is_visible("The Nanny's slippers are flooded.")
  click_cell(tab, 2, 11)
  pour_to_end(tab)
  expect tab.is_visible("On to the Library Stairs")
}

test "the whole castle can be fed" {
  set_time_limit(120s)
  var logbook = Logbook()
  for supper in suppers { logbook.keep(supper, supper.solution) }
  tab = open_game()
  store_logbook(tab, logbook)
  for next in suppers[1..] {
    pour_to_end(tab)
    tab.click("On to the {next.name} Stairs")
  }

  pour_to_end(tab)
  expect tab.is_visible("That's all nine staircases. Arise, Royal Plumber of Soup!")
}
