// What a player does with the time slider, and reads from its notches.
import test_tabs { BoundingBox, BrowserTab, css, role, wait }

pub const previous = "Previous serving"
pub const next = "Next serving"

// Notches are counted from 1.
pub fn nth_notch(number: Int) -> Text { css(":nth-child({number} of .notch)") }

// How far into its box a notch is drawn, which is 6 pixels from the right.
pub fn drawn_at(notch: BoundingBox) -> F64 { notch.width - 6.0 }

// How far along the slider a notch is drawn.
pub fn along(slider: BoundingBox, notch: BoundingBox) -> F64 {
  notch.x + drawn_at(notch) - slider.x
}

// The tick that the slider's thumb is at when it's above each of these notches.
pub fn ticks(tab: BrowserTab, selector: Str = ".notch") -> List<Int> {
  if tab.count(css(selector)) == 0 { return [] }
  slider = tab.bounding_box("Time")
  last_tick = tab.attribute("Time", "max")?.to_float() else panic("the slider has no end")
  tab.bounding_boxes(css(selector)).map(box => {
    share = (along(slider, box) - 8.0) / (slider.width - 16.0)
    (share * last_tick).round().to_int_clamped()
  })
}

pub fn red_ticks(tab: BrowserTab) -> List<Int> { ticks(tab, ".unhappy") }

// Points at where the notch is drawn, or `aside` pixels to the right of that.
pub fn tip(tab: BrowserTab, number: Int, aside: F64 = 0) -> List<Text> {
  notch = nth_notch(number)
  tab.point_at(notch, drawn_at(tab.bounding_box(notch)) + aside, 4)
  wait(1s)
  tab.texts(role(:tooltip))
}

// Clicks a button, and returns the tick that's shown then.
pub fn after(tab: BrowserTab, button: Str) -> Text {
  tab.click(button)
  tab.value("Time")
}
