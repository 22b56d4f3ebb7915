// What a pour earns, and when that's shown.
import test_tabs
import ./player { awards, mend_kitchen, one_chance, open_game, pour_to_end }

with test_tabs

test "a perfect first pour that's mopped up keeps its star through a later mess" {
  tab = open_game()
  mend_kitchen(tab)
  tab.click("Pour")
  tab.click("Pause")
  tab.click("Plumb")
  expect awards(tab) == [] and not tab.is_visible(one_chance)
  tab.click("Mop up")
  expect tab.is_visible("1. Kitchen Stairs, served on the first pour")
  tab.click("Start over")
  pour_to_end(tab)
  expect awards(tab) == ["★"]
}

test "a perfect second pour that's cut short by a reload earns a tick" {
  tab = open_game()
  tab.click("Pour")
  tab.click("Mop up")
  mend_kitchen(tab)
  tab.click("Pour")
  tab.reload()
  expect awards(tab) == ["✓"]
}
