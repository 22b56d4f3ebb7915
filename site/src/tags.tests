// The tags that give each cup's and ladle's letter and setting.
import test_tabs
import ./paint/layout
import ./player {
  chalk_plan, click_cell, click_point, look_at, open_game, open_large, point_at, pour_to_end,
  spare_cups, store_logbook,
}
import ./rules/bench { altered }
import ./rules/castle { suppers }
import ./rules/grid { Cell }
import ./rules/logbook { Logbook }
import ./rules/parts { Part }
import ./rules/plumbing { Plumbing }

with test_tabs

test "the Library's tags can be read through the chalk" {
  set_time_limit(120s)
  tab = open_large("3. Library Stairs")
  cells = [Cell(7, 1), Cell(3, 5), Cell(13, 5), Cell(14, 7)]
  tags = cells.map(cell => layout.tag_center(suppers[2].as_found(), cell))
  before = tags.map(tag => look_at(tab, tag, 13))
  chalk_plan(tab)
  expect tags.map(tag => look_at(tab, tag, 13)) == before
}

// The Gallery, with a tag that hangs in each way. The first two parts are in the plan's cells.
fn cluttered() -> Plumbing {
  changes: List<(Cell, Part?)> = [
    (Cell(11, 3), :ladle(2, :left)),
    (Cell(12, 3), :cup(12)),
    (Cell(8, 1), :ladle(3, :left)),
    (Cell(9, 1), :cup(7)),
    (Cell(5, 2), :cup(9)),
  ]
  altered(suppers[6].as_found(), changes)
}

type Overlay = chalk | picked_frame | picked_frame_in_pour | new_part | eraser_frame | trail

test "no kind of overlay is drawn over a tag, however it hangs" {
  set_time_limit(240s)
  overlay = each(Overlay.all)
  plumbing = cluttered()
  var logbook = Logbook()
  logbook.keep(suppers[6], plumbing)
  tab = open_large("7. Gallery Stairs")
  store_logbook(tab, logbook)
  cells = plumbing.parts.keys()
  tags = cells.map(cell => layout.tag_center(plumbing, cell))
  before = tags.map(tag => look_at(tab, tag, 13))
  if overlay is :picked_frame_in_pour | :trail { pour_to_end(tab) }
  if overlay == :trail { tab.click("Follow the Queen") }
  if overlay == :chalk { chalk_plan(tab) }
  if overlay == :eraser_frame { tab.click("Erase") }
  for index, cell in cells {
    match overlay {
      :chalk | :trail => {}
      :picked_frame | :picked_frame_in_pour => click_cell(tab, cell.column, cell.row)
      :new_part => point_at(tab, cell.column - 1, cell.row)
      :eraser_frame => point_at(tab, cell.column, cell.row)
    }

    expect look_at(tab, tags[index], 13) == before[index]
  }
}

test "clicking a tag picks its part, and looking at a cup doesn't change the next one" {
  tab = open_game()
  click_point(tab, 162, 122)
  expect tab.value("Bend") == "14" and spare_cups(tab) == "3 left"
  click_cell(tab, 5, 5)
  expect tab.value("Bend") == "6"
}
