// The tags and the chalk on the wall, and whether they can be read.
import test_tabs { BrowserTab, css, wait }
import ./paint/layout { Point }
import ./player { click_cell, open_game }
import ./rules/castle { suppers }
import ./rules/grid { Cell }

with test_tabs

// In this window, each of the picture's units is one pixel.
fn open_large(staircase: Str) -> BrowserTab {
  tab = open_game()
  tab.resize(1600, 906)
  tab.click(staircase)
  expect tab.bounding_box(css("#wall")).width == layout.width
  tab
}

fn chalk_plan(tab: BrowserTab) {
  tab.click("Ask the cook")
  tab.click("Chalk a plan on the wall")
  tab.click("Chalk it")
}

// The pixels along a line through the middle of a label, and down another.
fn look_at(tab: BrowserTab, center: Point, reach: Int) -> List<Text> {
  wait(300ms)
  across = List.filled_by(2 * reach, x => Point(F64(x - reach), 0))
  down = List.filled_by(12, y => Point(0, F64(y - 6)))
  (across + down).map(offset => {
    color = tab.color_at(css("#wall"), center.x + offset.x, center.y + offset.y)
    "{color.r} {color.g} {color.b}"
  })
}

test "the Library's tags can be read through the chalk" {
  set_time_limit(120s)
  tab = open_large("3. Library Stairs")
  cells = [Cell(7, 1), Cell(3, 5), Cell(13, 5), Cell(14, 7)]
  tags = cells.map(cell => layout.tag_center(suppers[2].as_found(), cell))
  before = tags.map(tag => look_at(tab, tag, 13))
  chalk_plan(tab)
  expect tags.map(tag => look_at(tab, tag, 13)) == before
}

test "a picked part's tag can be read through its frame" {
  tab = open_large("3. Library Stairs")
  tag = layout.tag_center(suppers[2].as_found(), Cell(3, 5))
  before = look_at(tab, tag, 13)
  click_cell(tab, 3, 5)
  expect look_at(tab, tag, 13) == before
}
