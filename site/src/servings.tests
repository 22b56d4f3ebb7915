// The notches on the time slider, and stepping between them.
import test_tabs { BrowserTab, css, open_blank_tab, role, wait }
import ./player {
  awards, click_cell, mended_kitchen, open_game, open_on_touch_screen, point_at, pour_to_end,
  spare_cups, set_bend, tied_tower,
}

with test_tabs

const previous = "Previous serving"
const next = "Next serving"

// The tick that the slider's thumb is at when it's above each of these notches. A notch is drawn
// 6 pixels in from the right of its box.
fn ticks(tab: BrowserTab, selector: Str = ".notch") -> List<Int> {
  if tab.count(css(selector)) == 0 { return [] }
  slider = tab.bounding_box("Time")
  last_tick = tab.attribute("Time", "max")?.to_float() else panic("the slider has no end")
  tab.bounding_boxes(css(selector)).map(box => {
    share = (box.x + box.width - 6.0 - slider.x - 8.0) / (slider.width - 16.0)
    (share * last_tick).round().to_int_clamped()
  })
}

fn red_ticks(tab: BrowserTab) -> List<Int> { ticks(tab, ".unhappy") }

// Points at where the notch is drawn, counting from 1, or `aside` pixels to the right of that.
fn tip(tab: BrowserTab, number: Int, aside: F64 = 0) -> List<Text> {
  notch = css(":nth-child({number} of .notch)")
  tab.point_at(notch, tab.bounding_box(notch).width - 6.0 + aside, 4)
  wait(1s)
  tab.texts(role(:tooltip))
}

fn expect_dead_keys(tab: BrowserTab) {
  screen = tab.screen()
  for key in [",", "."] {
    tab.press(key)
    expect tab.screen() == screen
  }
}

// Clicks a button, and returns the tick that's shown then.
fn after(tab: BrowserTab, button: Str) -> Text {
  tab.click(button)
  tab.value("Time")
}

test "the mended Kitchen has nine notches and can be stepped through, just while there's soup on the stairs" {
  set_time_limit(120s)
  tab = mended_kitchen()
  expect ticks(tab) == [] and tab.is_disabled(previous) and tab.is_disabled(next)
  expect_dead_keys(tab)
  pour_to_end(tab)
  expect ticks(tab) == [217, 228, 239, 250, 261, 272, 283, 294, 305] and red_ticks(tab) == []
  expect tip(tab, 3) == ["3 Bishop, 15.9 s"]
  expect tab.is_enabled(previous) and tab.is_disabled(next)
  tab.click("Mop up")
  expect ticks(tab) == [] and tab.is_disabled(previous) and tab.is_disabled(next)
  expect_dead_keys(tab)
}

test "a bend that's too high gives the King and the Queen red notches" {
  set_time_limit(120s)
  tab = mended_kitchen()
  set_bend(tab, 1, 3, 7)
  pour_to_end(tab)
  expect ticks(tab).size == 9 and red_ticks(tab) == [228, 288]
  expect tip(tab, 1) == ["2 King, 15.2 s"] and tip(tab, 7) == ["1 Queen, 19.2 s"]
  expect tab.texts(css(".bad-tone b")) == ["Cup B", "Cup C"]
  expect tab.texts(css(".bad-tone small")) == [
    "Sent too much for the Queen. Late for the Queen. Sent 8",
    "Emptied early for the King. Sent 6, holds 2",
  ]
}

test "notches don't give the ending away, even once it's been seen" {
  set_time_limit(120s)
  tab = open_game()
  tab.click("Pour")
  tab.type("Time", "30")
  expect ticks(tab) == []
  tab.type("Time", "120")
  expect red_ticks(tab) == [93]
  tab.click("Skip to end")
  expect red_ticks(tab) == [93, 126, 148]
  expect tab.texts(css(".bad-tone b")) == ["Ladle J", "Ladle M", "Ladle O"]
  tab.type("Time", "30")
  expect ticks(tab) == []
  tab.click("Skip to end")
  tab.click("Pour again")
  expect ticks(tab) == []
}

// All the notches' ticks, and then the red ones'.
fn notches_at(tab: BrowserTab, tick: Int) -> (List<Int>, List<Int>) {
  tab.type("Time", "{tick}")
  (ticks(tab), red_ticks(tab))
}

test "a notch shows from its own tick on, both before and after the end has been seen" {
  set_time_limit(120s)
  tab = open_game()
  tab.click("Pour")
  for _ in 0..2 {
    expect notches_at(tab, 50) == ([], []) and notches_at(tab, 92) == ([], [])
    expect after(tab, next) == "93" and ticks(tab) == [93] and red_ticks(tab) == []
    expect notches_at(tab, 130) == ([93, 126], [93])
    expect notches_at(tab, 217) == ([93, 126, 148, 217], [93, 126, 148])
    expect notches_at(tab, 375) == ([93, 126, 148, 217, 228, 250, 261, 283, 305], [93, 126, 148])
  }
}

test "a notch is pale again when the pour is wound back to before its guest was unhappy" {
  set_time_limit(120s)
  tab = mended_kitchen()
  set_bend(tab, 5, 5, 18)
  pour_to_end(tab)
  all = ticks(tab)
  expect tab.value("Time") == "526" and all.size == 8 and red_ticks(tab) == all
  expect notches_at(tab, 310) == (all, []) and notches_at(tab, 432) == (all, [])
  expect notches_at(tab, 433) == (all, [217]) and tip(tab, 1) == ["1 Queen, 14.5 s"]
  expect notches_at(tab, 216) == ([], [])
}

test "the Duchess and the Knight share a notch when they tie" {
  set_time_limit(120s)
  tab = tied_tower()
  pour_to_end(tab)
  expect ticks(tab).size == 8 and red_ticks(tab) == [275]
  expect tip(tab, 5) == ["5 Duchess and 6 Knight, 18.3 s"]
  expect tab.texts(css(".bad-tone small"))[1].starts_with("Late for the Duchess.")
  tab.type("Time", "263")
  expect after(tab, next) == "275" and after(tab, next) == "296"
}

test "notches that are a tick apart can each be pointed at" {
  set_time_limit(120s)
  tab = tied_tower()
  set_bend(tab, 1, 3, 6)
  pour_to_end(tab)
  expect ticks(tab)[4..6] == [275, 276]

  // They're under a pixel apart, so each is pointed at from its own side.
  expect tip(tab, 5, aside: -1) == ["5 Duchess, 18.3 s"]
  expect tip(tab, 6, aside: 1) == ["6 Knight, 18.4 s"]
}

test "the slider can be pressed just above a notch, and dragged along the rest" {
  set_time_limit(120s)
  tab = open_game()
  pour_to_end(tab)
  (slider, notches) = (tab.bounding_box("Time"), tab.bounding_boxes(css(".notch")))
  expect not notches.any(notch => notch.overlaps(slider))
  across = notches.map(notch => notch.x + notch.width - 6.0 - slider.x)
  tab.point_at("Time", across[0], slider.height - 1.0)
  tab.pointer_down()
  expect tab.value("Time") == "93"
  tab.point_at("Time", across[8], slider.height + 4.0)
  tab.pointer_up()
  expect tab.value("Time") == "305"
}

test "stepping keeps the followed guest, the star and all that's saved" {
  set_time_limit(120s)
  tab = mended_kitchen()
  pour_to_end(tab)
  click_cell(tab, 6, 7)
  saved = tab.stored(:local, "logbook")
  expect after(tab, previous) == "305" and tab.texts(css(".clock")) == ["20.3 s"]
  expect after(tab, previous) == "294" and tab.texts(css(".clock")) == ["19.6 s"]
  tab.type("Time", "240")
  expect after(tab, previous) == "239" and after(tab, next) == "250"
  tab.type("Time", "217")
  expect after(tab, previous) == "0" and tab.is_disabled(previous) and tab.is_enabled(next)
  expect tab.is_visible("Following the Bishop") and awards(tab) == ["★"]
  expect tab.stored(:local, "logbook") == saved
}

test "the . key pauses a pour at each serving in turn, and the star waits for the end" {
  set_time_limit(120s)
  tab = mended_kitchen()
  tab.click("Pour")
  tab.press(".")
  wait(1s)
  expect tab.is_visible("Go on") and tab.value("Time") == "217"
  expect tab.texts(css(".clock")) == ["14.5 s"]
  tab.click("Bowl charts")
  expect tab.texts(css(".chart small"))[0] == "1 of 6 at 14.5 s"
  tab.press("x")
  expect tab.is_visible("The soup's on its way! Mop up before you change the plumbing.")
  for _ in 0..8 { tab.press(".") }
  expect tab.value("Time") == "305" and awards(tab) == []
  tab.press(".")
  expect tab.value("Time") == "375" and tab.is_visible("Supper is served!") and awards(tab) == ["★"]
}

test "with no notches, a step goes from one end to the other" {
  set_time_limit(120s)
  tab = open_game()
  tab.click("9. Grand Stairs")
  pour_to_end(tab)
  expect tab.value("Time") == "498" and ticks(tab) == []
  expect after(tab, previous) == "0" and after(tab, next) == "498"
}

test "the keys work from the slider, from the wall, and from a button that has just gone off" {
  set_time_limit(120s)
  tab = open_game()
  pour_to_end(tab)
  tab.press_in("Time", ",")
  expect tab.value("Time") == "305"
  tab.press_in(css("#wall"), ",")
  expect tab.value("Time") == "283"
  tab.type("Time", "93")
  expect after(tab, previous) == "0"
  tab.press(".")
  expect tab.value("Time") == "93"
}

test "a key that's off doesn't call off a drag" {
  set_time_limit(120s)
  tab = open_game()
  point_at(tab, 5, 5)
  tab.pointer_down()
  tab.press(each(",", "."))
  tab.pointer_up()
  expect spare_cups(tab) == "2 left"
}

test "the notches and both buttons fit on a phone" {
  set_time_limit(120s)
  tab = open_blank_tab()
  tab.add_touch_screen()
  tab.resize(each(320, 390), 800)
  tab.visit("/")
  tab.set_frame_rate(4)
  pour_to_end(tab)
  expect not tab.overflows_horizontally(css("html")) and red_ticks(tab) == [93, 126, 148]
  controls = tab.bounding_boxes(css(".controls :is(button, input), .ledger"))
  for notch in tab.bounding_boxes(css(".notch")) {
    expect not controls.any(control => control.overlaps(notch))
  }

  tab.tap(previous)
  expect tab.value("Time") == "305"
  tab.tap(next)
  expect tab.value("Time") == "375"
}

// All that the page says, with the notches' colors, but without the star that the end may bring.
fn told(tab: BrowserTab, tick: Int) -> List<Text> {
  tab.type("Time", "{tick}")
  var parts: List<Text> = ["{ticks(tab)} {red_ticks(tab)}"]
  for sheet in ["Cup charts", "Bowl charts"] {
    tab.click(sheet)
    parts.extend(tab.texts(css("main, aside")))
  }

  parts
}

test "seeing the end changes nothing that's told of an earlier time" {
  set_time_limit(240s)
  (column, row, bend) = each((5, 5, 18), (1, 3, 7), (2, 1, 9))
  tab = mended_kitchen()
  set_bend(tab, column, row, bend)
  tab.click("Pour")
  click_cell(tab, 6, 7)
  earlier = [100, 230, 290, 340]
  at_first = earlier.map(tick => told(tab, tick))
  tab.click("Skip to end")
  expect earlier.map(tick => told(tab, tick)) == at_first
}

// Taps where the notch is drawn, counting from 1, this far below its top.
fn tap_notch(tab: BrowserTab, number: Int, down: F64) -> List<Text> {
  notch = css(":nth-child({number} of .notch)")
  tab.finger_down(notch, tab.bounding_box(notch).width - 6.0, down)
  tab.finger_up()
  wait(600ms)
  tab.texts(role(:tooltip))
}

test "a tap on a notch gives who and when, and leaves the pour alone" {
  set_time_limit(120s)
  tab = open_on_touch_screen(390, 800)
  tab.tap("Pour")
  tab.type("Time", "240")
  for down in [3.0, 7.0] {
    expect tap_notch(tab, 4, down) == ["1 Queen, 14.5 s"] and tab.value("Time") == "240"
  }

  tab.tap("Go on")
  expect tap_notch(tab, 4, 3) == ["1 Queen, 14.5 s"] and tab.is_visible("Pause")
  slider = tab.bounding_box("Time")
  tab.finger_down("Time", slider.width * 0.7, slider.height / 2.0)
  tab.finger_move("Time", 0, slider.height / 2.0)
  tab.finger_up()
  expect tab.value("Time") == "0" and tab.count(role(:tooltip)) == 0
  tab.tap("Skip to end")
  expect tab.value("Time") == "375"
}

test "on any touch screen, every notch takes a tap from top to bottom, and the controls take theirs" {
  set_time_limit(240s)
  (width, height) = each((320, 640), (390, 800), (844, 390), (1280, 800))
  tab = open_on_touch_screen(width, height)
  tab.tap("Pour")
  tab.type("Time", "310")
  for number in 1..=9 {
    label = tab.name_of(css(":nth-child({number} of .notch)"))
    for down in [1.0, 6.0, 11.0] {
      expect tap_notch(tab, number, down) == [label] and tab.value("Time") == "310"
    }
  }

  // The words are still up, and take no tap from what's under or beside them.
  tab.tap("Previous serving")
  expect tab.value("Time") == "305"
  _ = tap_notch(tab, 4, 6)
  (slider, notch) = (tab.bounding_box("Time"), tab.bounding_boxes(css(".notch"))[3])
  tab.finger_down("Time", notch.x + notch.width - 6.0 - slider.x, slider.height - 4.0)
  tab.finger_up()
  expect (tab.value("Time").to_int() else 0) is 216..=218
  _ = tap_notch(tab, 3, 6)
  tab.tap("Skip to end")
  expect tab.value("Time") == "375" and tab.count(role(:tooltip)) == 0
}
