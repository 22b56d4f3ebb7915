// What a player does with the picture. Positions are in its own units, where it's 1050 across, a
// cell is 50 square, and row 0 starts 30 down.
import test_tabs { BrowserTab, css, wait }

pub fn color_at(tab: BrowserTab, x: F64, y: F64, layer: Str = "#wall") -> Text {
  wait(300ms)
  scale = tab.bounding_box(css(layer)).width / 1050.0
  color = tab.color_at(css(layer), x * scale, y * scale)
  "#{color.r.hex(2)}{color.g.hex(2)}{color.b.hex(2)}"
}
