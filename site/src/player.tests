// What a player does with the picture. Positions are in its own units, where it's 1050 across, a
// cell is 50 square, and row 0 starts 30 down.
import test_tabs { BrowserTab, css, open_tab, wait }

// Few frames keep the tests quick.
pub fn open_game() -> BrowserTab {
  tab = open_tab("/")
  tab.set_frame_rate(4)
  tab
}

pub fn pour_to_end(tab: BrowserTab) {
  tab.click("Pour")
  tab.click("Skip to end")
}

pub fn color_at(tab: BrowserTab, x: F64, y: F64, layer: Str = "#wall") -> Text {
  wait(300ms)
  scale = tab.bounding_box(css(layer)).width / 1050.0
  color = tab.color_at(css(layer), x * scale, y * scale)
  "#{color.r.hex(2)}{color.g.hex(2)}{color.b.hex(2)}"
}
