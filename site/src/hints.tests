import test_tabs { BrowserTab, role }
import ./player { awards, click_cell, color_at, mend_kitchen, one_chance, open_game, pour_to_end }
import ./state/playback { Phase }

with test_tabs

const nothing = "#000000"

test "the first staircase is chalked, and a mark goes when its cup is hung" {
  tab = open_game()

  // This is just above the missing cup in column 11, row 8.
  expect color_at(tab, 565, 438) != nothing
  click_cell(tab, 11, 8)
  expect color_at(tab, 565, 438) == nothing
}

test "help comes a step at a time, and the whole answer earns no star" {
  set_time_limit(120s)
  tab = open_game()
  tab.click("7. Gallery Stairs")
  tab.click("Ask the cook")
  expect color_at(tab, 915, 88) == nothing
  tab.click("Chalk a plan on the wall")
  tab.click("Chalk it")
  expect color_at(tab, 915, 88) != nothing
  tab.click("Have it built for me")
  tab.click("Cancel")
  expect tab.is_disabled("Undo")
  tab.click("Have it built for me")
  tab.click("Build it")
  pour_to_end(tab)
  expect tab.is_visible("7. Gallery Stairs, served")
  tab.click("8. Attic Stairs")
  expect tab.is_visible("Ask the cook")
}

test "the Kitchen's chalk is free, but having it built costs the star once that's agreed to" {
  tab = open_game()
  tab.click("Have it built for me")
  tab.click("Cancel")
  expect tab.is_disabled("Undo") and tab.is_visible(one_chance)
  tab.click("Have it built for me")
  tab.click("Build it")
  expect not tab.is_visible(one_chance)
  pour_to_end(tab)
  expect awards(tab) == ["✓"]
}

test "a part that's in the plan's way is crossed out, and the plumber can still be sent for" {
  set_time_limit(120s)
  tab = open_game()
  mend_kitchen(tab)
  expect tab.is_disabled("Have it built for me")

  // This gutter takes the Queen's soup. The cross reaches below it.
  tab.click("Gutter")
  click_cell(tab, 1, 4)
  expect not tab.is_disabled("Have it built for me")
  expect color_at(tab, 65, 260) != nothing
  tab.click("Have it built for me")
  tab.click("Build it")
  pour_to_end(tab)
  expect tab.is_visible("Supper is served!")
}

test "the plan is chalked at once whenever it can be asked for, which is unless soup is on its way" {
  set_time_limit(120s)
  phase = each(Phase.all)
  tab = open_game()
  tab.click("7. Gallery Stairs")
  tab.click("Ask the cook")
  if phase != :dry { tab.click("Pour") }
  if phase == :paused { tab.click("Pause") }
  if phase == :over { tab.click("Skip to end") }
  tab.click("Plumb")
  is_locked = phase is :pouring | :paused
  expect tab.is_disabled("Chalk a plan on the wall") == is_locked
  if is_locked { return }
  tab.click("Chalk a plan on the wall")
  if phase == :dry { tab.click("Chalk it") }
  expect color_at(tab, 915, 88) != nothing
}

fn open_library() -> BrowserTab {
  tab = open_game()
  tab.click("3. Library Stairs")
  tab.click("Ask the cook")
  tab
}

fn mend_library(tab: BrowserTab) {
  for (column, row, bend) in [(7, 1, 14), (3, 5, 8), (14, 7, 8)] {
    click_cell(tab, column, row)
    tab.type("Bend", "{bend}")
  }

  click_cell(tab, 13, 5)
  tab.type("Counterweight", "2")
}

test "the plan costs the star, even after a reload" {
  set_time_limit(120s)
  tab = open_library()
  tab.click("Chalk a plan on the wall")
  expect tab.has_text(role(:dialog), "costs the star")
  tab.click("Chalk it")
  expect color_at(tab, 165, 288) != nothing and not tab.is_visible(one_chance)
  tab.reload()
  mend_library(tab)
  pour_to_end(tab)
  expect awards(tab) == ["✓"]
}

test "the cook's tip and a plan that's declined are free, and so is a plan after the star" {
  set_time_limit(120s)
  tab = open_library()
  tab.click("Chalk a plan on the wall")
  tab.click("Cancel")

  // This is just above the cup in column 3, row 5.
  expect color_at(tab, 165, 288) == nothing and tab.is_visible(one_chance)
  mend_library(tab)
  pour_to_end(tab)
  expect awards(tab) == ["★"]
  tab.click("Plumb")
  tab.click("Chalk a plan on the wall")
  expect not tab.is_visible(role(:dialog)) and tab.is_visible("Have it built for me")
  expect awards(tab) == ["★"]
}

test "a star that another tab earns while the question is up isn't taken away" {
  set_time_limit(120s)
  asking = open_library()
  asking.click("Chalk a plan on the wall")
  other = open_game()
  mend_library(other)
  other.click("Pour")
  asking.click("Chalk it")
  expect awards(asking) == ["★"]
}
