// Which part has which of the last pour's charts, once the plumbing has been changed.
import test_tabs { BrowserTab, css }
import ./player { click_cell, drag, mended_kitchen, pour_to_end, set_bend }

with test_tabs

const queens_cup = "Sent too much for the Queen. Late for the Queen. Sent 8"

// Cup B, in column 1 and row 3, has given the Queen too much.
fn overfilled() -> BrowserTab {
  tab = mended_kitchen()
  set_bend(tab, 1, 3, 7)
  pour_to_end(tab)
  tab
}

fn blames(tab: BrowserTab, name: Str) -> Bool {
  tab.texts(css(".outcome p")) == ["The Queen got too much from {name}."]
}

// The picked part's name, and its chart's note if it has one.
fn picked(tab: BrowserTab) -> List<Text> { tab.texts(css(".inspector :is(h3, small)")) }

test "a cup that's moved keeps its chart and its blame, under its new letter" {
  set_time_limit(120s)
  tab = overfilled()
  drag(tab, (1, 3), (1, 4))
  expect blames(tab, "Cup B") and picked(tab) == ["Cup B", queens_cup]
  drag(tab, (2, 1), (1, 3))
  expect blames(tab, "Cup B") and picked(tab) == ["Cup A", "Sent 4 × 18, holds 4"]
  for _ in 0..2 { tab.click("Undo") }
  drag(tab, (1, 3), (12, 5))
  expect blames(tab, "Cup D") and picked(tab) == ["Cup D", queens_cup]
  click_cell(tab, 3, 4)
  expect picked(tab) == ["Cup B", "Emptied early for the King. Sent 6, holds 2"]
}

test "a new cup has no chart, and Undo brings back the old one with its own" {
  set_time_limit(120s)
  tab = overfilled()
  click_cell(tab, 1, 3)
  tab.click("Remove")
  click_cell(tab, 1, 3)
  expect blames(tab, "Old part") and picked(tab) == ["Cup B"]
  for _ in 0..2 { tab.click("Undo") }
  expect blames(tab, "Cup B") and picked(tab) == ["Cup B", queens_cup]
}
