// What a player does with the time slider, and reads from its notches.
import test_tabs { BrowserTab, css, role, wait }

pub const previous = "Previous serving"
pub const next = "Next serving"

// The tick that the slider's thumb is at when it's above each of these notches. A notch is drawn
// 6 pixels in from the right of its box.
pub fn ticks(tab: BrowserTab, selector: Str = ".notch") -> List<Int> {
  if tab.count(css(selector)) == 0 { return [] }
  slider = tab.bounding_box("Time")
  last_tick = tab.attribute("Time", "max")?.to_float() else panic("the slider has no end")
  tab.bounding_boxes(css(selector)).map(box => {
    share = (box.x + box.width - 6.0 - slider.x - 8.0) / (slider.width - 16.0)
    (share * last_tick).round().to_int_clamped()
  })
}

pub fn red_ticks(tab: BrowserTab) -> List<Int> { ticks(tab, ".unhappy") }

// Points at where the notch is drawn, counting from 1, or `aside` pixels to the right of that.
pub fn tip(tab: BrowserTab, number: Int, aside: F64 = 0) -> List<Text> {
  notch = css(":nth-child({number} of .notch)")
  tab.point_at(notch, tab.bounding_box(notch).width - 6.0 + aside, 4)
  wait(1s)
  tab.texts(role(:tooltip))
}

// Clicks a button, and returns the tick that's shown then.
pub fn after(tab: BrowserTab, button: Str) -> Text {
  tab.click(button)
  tab.value("Time")
}
