// Which part has which of the last pour's charts, once the plumbing has been changed.
import random
import test_tabs { BrowserTab, css, wait }
import ./player {
  click_cell, drag, mended_kitchen, open_game, pour_to_end, set_bend, spare_cups, start_over,
  under_cursor,
}

with test_tabs

const queens_cup = "Sent too much for the Queen. Late for the Queen. Sent 8"

// Cup B, in column 1 and row 3, has given the Queen too much.
fn overfilled() -> BrowserTab {
  tab = mended_kitchen()
  set_bend(tab, 1, 3, 7)
  pour_to_end(tab)
  tab
}

fn blames(tab: BrowserTab, name: Str) -> Bool {
  tab.texts(css(".outcome p")) == ["The Queen got too much from {name}."]
}

// The picked part's name, and its chart's note if it has one.
fn picked(tab: BrowserTab) -> List<Text> { tab.texts(css(".inspector :is(h3, small)")) }

test "a cup that's moved keeps its chart and its blame, under its new letter" {
  set_time_limit(120s)
  tab = overfilled()
  drag(tab, (1, 3), (1, 4))
  expect blames(tab, "Cup B") and picked(tab) == ["Cup B", queens_cup]
  drag(tab, (2, 1), (1, 3))
  expect blames(tab, "Cup B") and picked(tab) == ["Cup A", "Sent 4 × 18, holds 4"]
  for _ in 0..2 { tab.click("Undo") }
  drag(tab, (1, 3), (12, 5))
  expect blames(tab, "Cup D") and picked(tab) == ["Cup D", queens_cup]
  click_cell(tab, 3, 4)
  expect picked(tab) == ["Cup B", "Emptied early for the King. Sent 6, holds 2"]
}

test "a new cup has no chart, and Undo brings back the old one with its own" {
  set_time_limit(120s)
  tab = overfilled()
  click_cell(tab, 1, 3)
  tab.click("Remove")
  click_cell(tab, 1, 3)
  expect blames(tab, "Old part") and picked(tab) == ["Cup B"]
  for _ in 0..2 { tab.click("Undo") }
  expect blames(tab, "Cup B") and picked(tab) == ["Cup B", queens_cup]
}

// What a player who never looks away knows: the note that the part in each of these cells earned,
// which is none for a part that wasn't there for the pour.
type Watched = Map<(Int, Int), Text?>

const cells = [(2, 1), (2, 2), (1, 3), (3, 4), (1, 4), (12, 5)]

type Edit = move | adjust | remove | hang | undo | redo | start_over | build

// Makes the edit on the page, and returns what hangs where afterward, or none if it can't be made.
fn edited(
  tab: BrowserTab,
  take wall: Watched,
  change: Edit,
  full: (Int, Int),
  free: (Int, Int),
) -> Watched? {
  match change {
    :move => {
      drag(tab, full, free)
      earned = try wall.swap_remove(full)
      wall[free] = earned
    }
    :adjust => {
      click_cell(tab, full.0, full.1)
      tab.type(css("#setting"), if tab.value(css("#setting")) == "3" { "4" } else { "3" })
    }
    :remove => {
      click_cell(tab, full.0, full.1)
      tab.click("Remove")
      _ = wall.swap_remove(full)
    }
    :hang => {
      if spare_cups(tab) == "0 left" { return none }
      click_cell(tab, free.0, free.1)
      wall[free] = none
    }
    else => {
      (button, yes) = if change == :build {
        ("Have it built for me", "Build it")
      } else {
        ("Start over", "Put it back")
      }

      if tab.is_disabled(button) { return none }
      tab.click(button)
      if not tab.is_visible(yes) { return none }
      tab.click(yes)
      wait(1s)
      wall.clear()
      for cell in cells[..4] { wall[cell] = none }
    }
  }

  wall
}

fn expect_own_charts(tab: BrowserTab, wall: Watched) {
  var culprit: Text = "Old part"
  for (column, row), earned in wall {
    click_cell(tab, column, row)
    shown = picked(tab)
    expect shown.get(1) == earned
    if earned == queens_cup { culprit = shown[0] }
  }

  expect blames(tab, culprit)
}

test "whatever is done to the wall, each part has the chart that it earned, and no other" {
  set_time_limit(240s)
  var rng = random.new(each(1, 2, 3, 4, 5, 6))
  tab = overfilled()
  var wall = Watched(), undone = List<Watched>(), done = List<Watched>()
  for cell in cells[..4] {
    click_cell(tab, cell.0, cell.1)
    wall[cell] = picked(tab)[1]
  }

  var edits: List<Edit> = [:move, :move, :move, :undo, :undo, :hang] + Edit.all
  rng.shuffle(edit edits)
  for next in edits {
    (full, free) = (wall.keys(), cells.filter(cell => not wall.has(cell)))
    if next == :undo {
      undone.push(replace(edit wall, done.pop() else continue))
      tab.click("Undo")
    } else if next == :redo {
      done.push(replace(edit wall, undone.pop() else continue))
      tab.click("Redo")
    } else {
      if full.is_empty() or free.is_empty() { continue }
      changed = edited(tab, wall, next, full[rng.below(full.size)], free[rng.below(free.size)])
      done.push(replace(edit wall, changed else continue))
      undone.clear()
    }

    expect_own_charts(tab, wall)
  }
}

test "Undo can go back past the pour, and a cup that's hung after that is still new" {
  set_time_limit(120s)
  tab = mended_kitchen()
  click_cell(tab, 1, 3)
  tab.click("Remove")
  set_bend(tab, 1, 3, 7)
  pour_to_end(tab)
  tab.click("Plumb")
  tab.click("Undo")
  expect blames(tab, "Cup B") and picked(tab) == ["Cup B", queens_cup]
  for _ in 0..2 { tab.click("Undo") }
  expect blames(tab, "Old part") and picked(tab) == ["Cup B"]
  tab.click("Redo")
  click_cell(tab, 1, 3)
  expect blames(tab, "Old part") and picked(tab) == ["Cup B"]
}

test "a chart in the list leads to its own part, or to none if that's been erased" {
  set_time_limit(120s)
  tab = overfilled()
  drag(tab, (1, 3), (12, 5))
  drag(tab, (2, 1), (1, 3))
  tab.click("Cup charts")
  expect tab.texts(css(".bad-tone b")) == ["Cup B", "Cup D"]
  tab.hover(css(".chart b", text: "Cup D"))
  expect under_cursor(tab) == "Column 13, row 6: Cup D"
  tab.click(css(".chart b", text: "Cup D"))
  expect picked(tab) == ["Cup D", queens_cup]
  tab.click("Remove")
  tab.click("Cup charts")
  tab.click(css(".chart b", text: "Old part"))
  expect picked(tab) == []
}

test "a moved ladle keeps its blame for a flood, and Start over makes every part old until Undo" {
  set_time_limit(120s)
  tab = open_game()
  pour_to_end(tab)
  drag(tab, (6, 4), (12, 1))
  tab.click("Bowl charts")
  expect tab.texts(css(".chart small"))[2]
    == "2 of 6 at 6.2 s, out of turn, 6 on slippers from Ladle H"
  tab.click("Plumb")
  start_over(tab)
  tab.click("Cup charts")
  expect tab.texts(css(".chart b")) == List.filled(16, Text("Old part"))
  expect tab.texts(css(".outcome p")) == [
    "The Bishop got too little from Old part, was served out of turn, and has flooded slippers.",
  ]
  tab.click("Plumb")
  tab.click("Undo")
  expect tab.texts(css(".outcome p"))
    == ["The Bishop got too little from Ladle H, was served out of turn, and has flooded slippers."]
}
