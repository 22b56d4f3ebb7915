// Fitting, moving and removing parts.
import test_tabs { BrowserTab, css, role }
import ./player {
  click_cell, color_at, drag, mend_kitchen, mended_kitchen, one_chance, open_game, point_at,
  pour_to_end, press_all, spare_cups, start_over, tap_cell, touch_cell,
}

with test_tabs

// This looks for the bore of a dry siphon. A chalked cup's is fainter.
fn has_cup(tab: BrowserTab, column: Int, row: Int) -> Bool {
  color_at(tab, F64(50 * column + 25), F64(50 * row + 74)) == "#3a4460"
}

test "cups come out of the box until there are none left" {
  tab = open_game()
  expect spare_cups(tab) == "3 left" and not has_cup(tab, 5, 5)
  mend_kitchen(tab)
  expect spare_cups(tab) == "0 left" and has_cup(tab, 5, 5)
  click_cell(tab, 12, 2)
  expect tab.is_visible("There are no siphon cups left in the box.") and not has_cup(tab, 12, 2)
}

test "a part can be dragged, but stays put if it's dropped in the stone" {
  tab = open_game()
  drag(tab, (1, 3), (12, 2))
  drag(tab, (12, 2), (2, 10))
  expect tab.is_visible("Parts hang on open wall, below the cauldron's rim.")
  expect has_cup(tab, 12, 2) and not has_cup(tab, 1, 3)
}

test "erasing and starting over can be undone" {
  tab = open_game()
  expect tab.is_disabled("Undo")
  tab.click("Erase")
  drag(tab, (0, 3), (3, 4))
  expect spare_cups(tab) == "5 left"
  start_over(tab)
  expect spare_cups(tab) == "3 left"
  tab.click("Undo")
  expect spare_cups(tab) == "5 left"
  tab.click("Undo")
  expect spare_cups(tab) == "3 left" and tab.is_disabled("Undo")
  tab.click("Redo")
  expect spare_cups(tab) == "5 left"
}

test "Start over asks first, unless it would change nothing, and leaves the chance alone" {
  tab = mended_kitchen()
  tab.click("Start over")
  tab.click("Cancel")
  expect spare_cups(tab) == "0 left"
  tab.click("Start over")
  expect tab.is_visible(role(:dialog))
  tab.click("Put it back")
  expect spare_cups(tab) == "3 left" and tab.is_visible(one_chance)
  tab.click("Start over")
  expect not tab.is_visible(role(:dialog))
  tab.click("Undo")
  expect spare_cups(tab) == "0 left"
}

test "a touch that's interrupted fits nothing" {
  tab = open_game()
  touch_cell(tab, 5, 5)
  tab.cancel_touch()
  expect spare_cups(tab) == "3 left" and not has_cup(tab, 5, 5)
  tap_cell(tab, 5, 5)
  expect spare_cups(tab) == "2 left"
}

test "the plumbing is locked while the soup is on its way" {
  tab = open_game()
  tab.click("Pour")
  tab.click("Pause")
  click_cell(tab, 5, 5)
  expect tab.is_visible("The soup's on its way! Mop up before you change the plumbing.")
  tab.click("Mop up")
  expect spare_cups(tab) == "3 left"
}

test "a change after the pour mops it up" {
  tab = open_game()
  pour_to_end(tab)
  click_cell(tab, 5, 5)
  expect spare_cups(tab) == "2 left" and tab.is_disabled("Mop up")
}

test "every kind of drag is drawn as it will end, on dry stairs or after a pour" {
  set_time_limit(240s)
  has_poured = each(false, true)

  // Each point is on the part that the drag brings or takes away.
  (tool, from, to, (x, y)): (Str, (Int, Int), (Int, Int), (F64, F64)) = each(
    ("Siphon cup", (1, 5), (12, 2), (625.0, 174.0)),
    ("Gutter", (10, 2), (13, 2), (575.0, 141.0)),
    ("Erase", (0, 4), (1, 5), (75.0, 324.0)),
  )
  tab = open_game()
  tab.click("3. Library Stairs")
  tab.click(tool)
  if has_poured { pour_to_end(tab) }
  before = color_at(tab, x, y)
  point_at(tab, from.0, from.1)
  tab.pointer_down()
  point_at(tab, to.0, to.1)
  during = color_at(tab, x, y)
  tab.pointer_up()
  expect during != before and during == color_at(tab, x, y)
}

test "a picked ladle can be weighted, flipped and removed" {
  tab = open_game()
  click_cell(tab, 4, 3)
  expect tab.texts(css("h3")) == ["Ladle I"] and tab.is_disabled("Undo")
  tab.type("Counterweight", "5")
  tab.click("Flip")
  expect tab.has_text(css(".inspector"), "Tips the first 5 of a stream down to the right.")
  tab.click("Remove")
  expect tab.texts(css("#spare-ladle")) == ["1 left"] and tab.texts(css("h3")) == []
}

test "a new cup has the bend of the last one, and adjustments are undone one at a time" {
  tab = open_game()
  click_cell(tab, 5, 5)
  expect tab.value("Bend") == "6"
  tab.type("Bend", "9")
  click_cell(tab, 11, 8)
  expect tab.value("Bend") == "9"
  tab.type("Bend", "18")
  tab.click("Undo")
  expect tab.value("Bend") == "9"

  // A ladle's slider stops at 6, which mustn't carry over to a cup's.
  click_cell(tab, 2, 2)
  click_cell(tab, 2, 1)
  expect tab.value("Bend") == "14"
}

// Drags the slider through these bends, and lets go.
fn slide(tab: BrowserTab, bends: [Int]) {
  slider = tab.bounding_box("Bend")
  for index, bend in bends {
    tab.point_at("Bend", 8.0 + (slider.width - 16.0) * F64(bend - 1) / 17.0, slider.height / 2.0)
    if index == 0 { tab.pointer_down() }
    expect tab.value("Bend") == "{bend}"
  }

  tab.pointer_up()
}

test "a slide is one step to undo, and never joins an earlier change" {
  set_time_limit(240s)
  earlier = each("]", "ctrl+z", "ctrl+z ctrl+shift+z", "x ctrl+z", "a slide", "another tab")
  tab = open_game()
  click_cell(tab, 2, 1)

  // The browser reports no change for a drag that ends where it began.
  slide(tab, [14, 9, 14])
  match earlier {
    "a slide" => slide(tab, [14, 12])
    "another tab" => {
      other = open_game()
      click_cell(other, 2, 1)
      other.press("]")
    }
    else => press_all(tab, earlier)
  }

  before = tab.value("Bend")
  slide(tab, [3, 4, 5])
  tab.press("ctrl+z")
  expect tab.value("Bend") == before
}

test "dots show where the soup will fall, and follow a new gutter" {
  tab = open_game()
  tab.click("7. Gallery Stairs")
  expect color_at(tab, 925, 240) == "#b06a28"
  tab.click("Gutter")
  drag(tab, (18, 2), (17, 2))
  expect color_at(tab, 925, 240) == "#000000" and color_at(tab, 825, 240) == "#b06a28"
}

test "a phone shows the whole staircase, and taps land true when it's enlarged" {
  tab = open_game()
  tab.resize(390, 800)
  expect not tab.overflows_horizontally(css("html"))
    and tab.bounding_box(css("#wall")).width < 390.0
  tab.click("Enlarge the stairs")
  expect not tab.overflows_horizontally(css("html"))
  tap_cell(tab, 5, 5)
  expect has_cup(tab, 5, 5)
}

test "dragging from a gutter with the gutter tool lengthens it" {
  tab = open_game()
  tab.click("Gutter")
  click_cell(tab, 18, 11)
  expect tab.texts(css("h3")) == ["Gutter"] and tab.is_disabled("Undo")
  drag(tab, (18, 11), (19, 11))
  expect color_at(tab, 1025, 640) == "#b06a28"
}

test "a leaky gutter halves the Gallery's overflow, and its box holds three" {
  set_time_limit(120s)
  tab = open_game()
  tab.click("7. Gallery Stairs")
  tab.press("4")
  click_cell(tab, 18, 2)
  expect tab.is_visible("Drips one spoonful, carries the next to the left, and so on.")
  pour_to_end(tab)
  expect tab.value("Time") == "504"
  expect tab.texts(css(".ledger"))
    == ["120 boiled over = 10 in vessels + 0 on the way + 110 spilled"]
  tab.click("Bowl charts")
  expect tab.texts(css(".chart small"))[..2]
    == ["No soup, 60 on slippers", "10 of 6 at 2.1 s, 50 on slippers"]
  for column in [5, 6, 7] {
    click_cell(tab, column, 2)
    expect tab.is_visible("There are no leaky gutters left in the box.") == (column == 7)
  }
}

test "a part that's dropped on another is refused, and leaves nothing to undo" {
  tab = open_game()
  drag(tab, (1, 3), (2, 2))
  expect tab.is_visible("There's a part there already.") and tab.is_disabled("Undo")
  for (column, row, name) in [(1, 3, "Cup B"), (2, 2, "Ladle H")] {
    click_cell(tab, column, row)
    expect tab.texts(css("h3")) == [name]
  }
}
