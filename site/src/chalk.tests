// The tags and the chalk on the wall, and whether they can be read.
import json
import test_tabs { BrowserTab, css, wait }
import ./paint/layout { Point }
import ./player { click_cell, color_at, open_game, point_at, pour_to_end }
import ./rules/bench { altered }
import ./rules/castle { suppers }
import ./rules/grid { Cell }
import ./rules/logbook { Logbook }
import ./rules/parts { Part }
import ./rules/plumbing { Plumbing }

with test_tabs

// In this window, each of the picture's units is one pixel.
fn open_large(staircase: Str) -> BrowserTab {
  tab = open_game()
  tab.resize(1600, 906)
  tab.click(staircase)
  expect tab.bounding_box(css("#wall")).width == layout.width
  tab
}

fn chalk_plan(tab: BrowserTab) {
  tab.click("Ask the cook")
  tab.click("Chalk a plan on the wall")
  tab.click("Chalk it")
}

// The pixels along a line through the middle of a label, and down another.
fn look_at(tab: BrowserTab, center: Point, reach: Int) -> List<Text> {
  wait(300ms)
  across = List.filled_by(2 * reach, x => Point(F64(x - reach), 0))
  down = List.filled_by(12, y => Point(0, F64(y - 6)))
  (across + down).map(offset => {
    color = tab.color_at(css("#wall"), center.x + offset.x + 0.5, center.y + offset.y + 0.5)
    "{color.r} {color.g} {color.b}"
  })
}

test "the Library's tags can be read through the chalk" {
  set_time_limit(120s)
  tab = open_large("3. Library Stairs")
  cells = [Cell(7, 1), Cell(3, 5), Cell(13, 5), Cell(14, 7)]
  tags = cells.map(cell => layout.tag_center(suppers[2].as_found(), cell))
  before = tags.map(tag => look_at(tab, tag, 13))
  chalk_plan(tab)
  expect tags.map(tag => look_at(tab, tag, 13)) == before
}

// The Gallery, with a tag that hangs in each way. The first two parts are in the plan's cells.
fn cluttered() -> Plumbing {
  changes: List<(Cell, Part?)> = [
    (Cell(11, 3), :ladle(2, :left)),
    (Cell(12, 3), :cup(12)),
    (Cell(8, 1), :ladle(3, :left)),
    (Cell(9, 1), :cup(7)),
    (Cell(5, 2), :cup(9)),
  ]
  altered(suppers[6].as_found(), changes)
}

type Overlay = chalk | picked_frame | picked_frame_in_pour | new_part | eraser_frame | trail

test "no kind of overlay is drawn over a tag, however it hangs" {
  set_time_limit(240s)
  overlay = each(Overlay.all)
  plumbing = cluttered()
  var logbook = Logbook()
  logbook.keep(suppers[6], plumbing)
  tab = open_large("7. Gallery Stairs")
  tab.store(:local, "logbook", json.encode(logbook))
  cells = plumbing.parts.keys()
  tags = cells.map(cell => layout.tag_center(plumbing, cell))
  before = tags.map(tag => look_at(tab, tag, 13))
  if overlay is :picked_frame_in_pour | :trail { pour_to_end(tab) }
  if overlay == :trail { tab.click("Follow the Queen") }
  if overlay == :chalk { chalk_plan(tab) }
  if overlay == :eraser_frame { tab.click("Erase") }
  for index, cell in cells {
    match overlay {
      :chalk | :trail => {}
      :picked_frame | :picked_frame_in_pour => click_cell(tab, cell.column, cell.row)
      :new_part => point_at(tab, cell.column - 1, cell.row)
      :eraser_frame => point_at(tab, cell.column, cell.row)
    }

    expect look_at(tab, tags[index], 13) == before[index]
  }
}

fn number_at(tab: BrowserTab, column: Int, row: Int) -> List<Text> {
  look_at(tab, layout.number_center(Cell(column, row)), 8)
}

test "a chalked number is the one that's wanted, whatever is under it or pointed at" {
  set_time_limit(120s)
  tab = open_large("3. Library Stairs")
  chalk_plan(tab)
  (fourteen, eight, two) = (number_at(tab, 7, 1), number_at(tab, 3, 5), number_at(tab, 13, 5))
  expect fourteen != eight and eight != two and two != fourteen

  // This cup's bend is 6, and the other's was 4.
  click_cell(tab, 14, 7)
  expect number_at(tab, 14, 7) == eight
  tab.type("Bend", "8")
  expect number_at(tab, 14, 7) != eight

  // The Gallery's wall is bare, and its top cup wants 14 too.
  tab.click("7. Gallery Stairs")
  chalk_plan(tab)
  point_at(tab, 18, 1)
  expect number_at(tab, 18, 1) == fourteen
}

test "a ladle that faces the wrong way has the right way sketched over it" {
  tab = open_game()
  click_cell(tab, 4, 3)
  tab.click("Flip")
  tab.press("escape")

  // This is on the counterweight of a ladle that faces left, and outside the chalked square.
  expect color_at(tab, 252, 204) != "#000000"
}
