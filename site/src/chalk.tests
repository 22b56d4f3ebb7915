// The tags and the chalk on the wall, and whether they can be read.
import json
import test_tabs { BrowserTab, css, wait }
import ./paint/layout { Point }
import ./player { click_cell, open_game, point_at, pour_to_end }
import ./rules/bench { altered }
import ./rules/castle { suppers }
import ./rules/grid { Cell }
import ./rules/logbook { Logbook }
import ./rules/parts { Part }
import ./rules/plumbing { Plumbing }

with test_tabs

// In this window, each of the picture's units is one pixel.
fn open_large(staircase: Str) -> BrowserTab {
  tab = open_game()
  tab.resize(1600, 906)
  tab.click(staircase)
  expect tab.bounding_box(css("#wall")).width == layout.width
  tab
}

fn chalk_plan(tab: BrowserTab) {
  tab.click("Ask the cook")
  tab.click("Chalk a plan on the wall")
  tab.click("Chalk it")
}

// The pixels along a line through the middle of a label, and down another.
fn look_at(tab: BrowserTab, center: Point, reach: Int) -> List<Text> {
  wait(300ms)
  across = List.filled_by(2 * reach, x => Point(F64(x - reach), 0))
  down = List.filled_by(12, y => Point(0, F64(y - 6)))
  (across + down).map(offset => {
    color = tab.color_at(css("#wall"), center.x + offset.x, center.y + offset.y)
    "{color.r} {color.g} {color.b}"
  })
}

test "the Library's tags can be read through the chalk" {
  set_time_limit(120s)
  tab = open_large("3. Library Stairs")
  cells = [Cell(7, 1), Cell(3, 5), Cell(13, 5), Cell(14, 7)]
  tags = cells.map(cell => layout.tag_center(suppers[2].as_found(), cell))
  before = tags.map(tag => look_at(tab, tag, 13))
  chalk_plan(tab)
  expect tags.map(tag => look_at(tab, tag, 13)) == before
}

// The Gallery, with a tag that hangs in each way. The first two parts are in the plan's cells.
fn cluttered() -> Plumbing {
  changes: List<(Cell, Part?)> = [
    (Cell(11, 3), :ladle(2, :left)),
    (Cell(12, 3), :cup(12)),
    (Cell(8, 1), :ladle(3, :left)),
    (Cell(9, 1), :cup(7)),
    (Cell(5, 2), :cup(9)),
  ]
  altered(suppers[6].as_found(), changes)
}

type Mark = chalk | picked_frame | picked_frame_in_pour | new_part | eraser_frame

test "no kind of mark is drawn over a tag, however it hangs" {
  set_time_limit(240s)
  mark = each(Mark.all)
  plumbing = cluttered()
  var logbook = Logbook()
  logbook.keep(suppers[6], plumbing)
  tab = open_large("7. Gallery Stairs")
  tab.store(:local, "logbook", json.encode(logbook))
  cells = plumbing.parts.keys()
  tags = cells.map(cell => layout.tag_center(plumbing, cell))
  before = tags.map(tag => look_at(tab, tag, 13))
  if mark == :picked_frame_in_pour { pour_to_end(tab) }
  if mark == :chalk { chalk_plan(tab) }
  if mark == :eraser_frame { tab.click("Erase") }
  for index, cell in cells {
    match mark {
      :chalk => {}
      :picked_frame | :picked_frame_in_pour => click_cell(tab, cell.column, cell.row)
      :new_part => point_at(tab, cell.column - 1, cell.row)
      :eraser_frame => point_at(tab, cell.column, cell.row)
    }

    expect look_at(tab, tags[index], 13) == before[index]
  }
}
