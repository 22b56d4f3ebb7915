// What a player does with the page. Positions in the picture are in its own units, where it's 1050
// across, a cell is 50 square, and row 0 starts 30 down.
import json
import test_tabs { BrowserTab, TestColor, css, open_blank_tab, open_tab, wait }
import ./paint/layout { Point }
import ./rules/logbook { Logbook }

pub const one_chance = "One chance for a ★: get the first pour right."

// The color of a point where nothing is drawn.
pub const nothing = "#000000"

// Few frames keep the tests quick.
const frames_per_second = 4

pub fn open_game(browser: Str = "tab") -> BrowserTab {
  tab = open_tab("/", browser: browser)
  tab.set_frame_rate(frames_per_second)
  tab
}

pub fn open_on_touch_screen(width: Int, height: Int) -> BrowserTab {
  tab = open_blank_tab()
  tab.add_touch_screen()
  tab.resize(width, height)
  tab.visit("/")
  tab.set_frame_rate(frames_per_second)
  tab
}

pub fn pour_to_end(tab: BrowserTab) {
  tab.click("Pour")
  tab.click("Skip to end")
}

// How many of the screen's pixels there are to one of the picture's units.
pub fn scale_of(tab: BrowserTab) -> F64 { tab.bounding_box(css("#wall")).width / 1050.0 }

pub fn pixel_at(tab: BrowserTab, x: F64, y: F64, layer: Str = "#wall") -> TestColor {
  scale = scale_of(tab)
  tab.color_at(css(layer), x * scale, y * scale)
}

pub fn color_at(tab: BrowserTab, x: F64, y: F64, layer: Str = "#wall") -> Text {
  wait(300ms)
  color = pixel_at(tab, x, y, layer: layer)
  "#{color.r.hex(2)}{color.g.hex(2)}{color.b.hex(2)}"
}

// The middle of a cell, in the screen's pixels.
pub fn middle(tab: BrowserTab, column: Int, row: Int) -> (F64, F64) {
  scale = scale_of(tab)
  (F64(50 * column + 25) * scale, F64(50 * row + 55) * scale)
}

pub fn point_at(tab: BrowserTab, column: Int, row: Int) {
  (x, y) = middle(tab, column, row)
  tab.point_at(css("#wall"), x, y)
}

pub fn drag(tab: BrowserTab, from: (Int, Int), to: (Int, Int)) {
  point_at(tab, from.0, from.1)
  tab.pointer_down()
  if to != from { point_at(tab, to.0, to.1) }
  tab.pointer_up()
}

pub fn click_cell(tab: BrowserTab, column: Int, row: Int) {
  drag(tab, (column, row), (column, row))
}

pub fn click_point(tab: BrowserTab, x: F64, y: F64) {
  scale = scale_of(tab)
  tab.point_at(css("#wall"), x * scale, y * scale)
  tab.pointer_down()
  tab.pointer_up()
}

// The finger stays down.
pub fn touch_cell(tab: BrowserTab, column: Int, row: Int, finger: Int = 1) {
  (x, y) = middle(tab, column, row)
  tab.finger_down(css("#wall"), x, y, finger: finger)
}

pub fn tap_cell(tab: BrowserTab, column: Int, row: Int) {
  touch_cell(tab, column, row)
  tab.finger_up()
}

pub fn press_all(tab: BrowserTab, keys: Str) {
  for key in keys.words() { tab.press(key) }
}

pub fn under_cursor(tab: BrowserTab) -> Text { tab.texts(css("#cursor")).join("") }

pub fn spare_cups(tab: BrowserTab) -> Text { tab.texts(css("#spare-cup")).join("") }

pub fn mend_kitchen(tab: BrowserTab) {
  for (column, row) in [(5, 5), (11, 8), (15, 10)] { click_cell(tab, column, row) }
}

pub fn mended_kitchen() -> BrowserTab {
  tab = open_game()
  mend_kitchen(tab)
  tab
}

// This leaves the cook's question up.
pub fn ask_for_plan(tab: BrowserTab) {
  tab.click("Ask the cook")
  tab.click("Chalk a plan on the wall")
}

pub fn chalk_plan(tab: BrowserTab) {
  ask_for_plan(tab)
  tab.click("Chalk it")
}

pub fn build_answer(tab: BrowserTab) {
  tab.click("Have it built for me")
  tab.click("Build it")
}

pub fn start_over(tab: BrowserTab) {
  tab.click("Start over")
  tab.click("Put it back")
}

// The Tower as it's drawn, but with the Knight's cup set so that he ties with the Duchess.
pub fn tied_tower() -> BrowserTab {
  tab = open_game()
  tab.click("5. Tower Stairs")
  chalk_plan(tab)
  build_answer(tab)
  set_bend(tab, 1, 3, 5)
  tab
}

pub fn set_bend(tab: BrowserTab, column: Int, row: Int, bend: Int) {
  click_cell(tab, column, row)
  tab.type("Bend", "{bend}")
}

// The bowl charts have to be open.
pub fn order(tab: BrowserTab) -> Text { tab.texts(css(".turn")).join("; ") }

pub fn saved(tab: BrowserTab) -> Text? { tab.stored(:local, "logbook") }

// The page takes this as another tab's write.
pub fn store_logbook(tab: BrowserTab, logbook: Logbook, is_heard: Bool = true) {
  tab.store(:local, "logbook", json.encode(logbook), is_heard: is_heard)
}

// Each ★ and ✓ on the staircases' buttons.
pub fn awards(tab: BrowserTab) -> List<Text> { tab.texts(css("nav span")) }

// In this window, each of the picture's units is one pixel.
pub fn open_large(staircase: Str) -> BrowserTab {
  tab = open_game()
  tab.resize(1600, 906)
  tab.click(staircase)
  expect tab.bounding_box(css("#wall")).width == layout.width
  tab
}

// The pixels along a line through the middle of a label, and down another.
pub fn look_at(tab: BrowserTab, center: Point, reach: Int) -> List<Text> {
  wait(300ms)
  across = List.filled_by(2 * reach, x => Point(F64(x - reach), 0))
  down = List.filled_by(12, y => Point(0, F64(y - 6)))
  (across + down).map(offset => {
    color = tab.color_at(css("#wall"), center.x + offset.x + 0.5, center.y + offset.y + 0.5)
    "{color.r} {color.g} {color.b}"
  })
}
