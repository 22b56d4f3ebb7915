// A finger's taps on the notches.
import test_tabs { BrowserTab, css, role, wait }
import ./player { open_on_touch_screen }
import ./time_slider { along, drawn_at, nth_notch }

with test_tabs

// Taps where the notch is drawn, this far below its top.
fn tap_notch(tab: BrowserTab, number: Int, down: F64) -> List<Text> {
  notch = nth_notch(number)
  tab.finger_down(notch, drawn_at(tab.bounding_box(notch)), down)
  tab.finger_up()
  wait(600ms)
  tab.texts(role(:tooltip))
}

test "a tap on a notch gives who and when, and leaves the pour alone" {
  set_time_limit(120s)
  tab = open_on_touch_screen(390, 800)
  tab.tap("Pour")
  tab.type("Time", "240")
  for down in [3.0, 7.0] {
    expect tap_notch(tab, 4, down) == ["1 Queen, 14.5 s"] and tab.value("Time") == "240"
  }

  tab.tap("Go on")
  expect tap_notch(tab, 4, 3) == ["1 Queen, 14.5 s"] and tab.is_visible("Pause")
  slider = tab.bounding_box("Time")
  tab.finger_down("Time", slider.width * 0.7, slider.height / 2.0)
  tab.finger_move("Time", 0, slider.height / 2.0)
  tab.finger_up()
  expect tab.value("Time") == "0" and tab.count(role(:tooltip)) == 0
  tab.tap("Skip to end")
  expect tab.value("Time") == "375"
}

test "on any touch screen, every notch takes a tap from top to bottom, and the controls take theirs" {
  set_time_limit(240s)
  (width, height) = each((320, 640), (390, 800), (844, 390), (1280, 800))
  tab = open_on_touch_screen(width, height)
  tab.tap("Pour")
  tab.type("Time", "310")
  for number in 1..=9 {
    label = tab.name_of(nth_notch(number))
    for down in [1.0, 6.0, 11.0] {
      expect tap_notch(tab, number, down) == [label] and tab.value("Time") == "310"
    }
  }

  // The words are still up, and take no tap from what's under or beside them.
  tab.tap("Previous serving")
  expect tab.value("Time") == "305"
  _ = tap_notch(tab, 4, 6)
  (slider, notch) = (tab.bounding_box("Time"), tab.bounding_boxes(css(".notch"))[3])
  tab.finger_down("Time", along(slider, notch), slider.height - 4.0)
  tab.finger_up()
  expect (tab.value("Time").to_int() else 0) is 216..=218
  _ = tap_notch(tab, 3, 6)
  tab.tap("Skip to end")
  expect tab.value("Time") == "375" and tab.count(role(:tooltip)) == 0
}
