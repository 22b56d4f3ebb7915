// Previous serving and Next serving, by their buttons and by their keys.
import test_tabs { BrowserTab, css, wait }
import ./player {
  awards, click_cell, mended_kitchen, open_game, point_at, pour_to_end, saved, spare_cups,
}
import ./time_slider { after, next, previous, ticks }

with test_tabs

fn expect_dead_keys(tab: BrowserTab) {
  screen = tab.screen()
  for key in [",", "."] {
    tab.press(key)
    expect tab.screen() == screen
  }
}

test "both steps and their keys are off while the stairs are dry" {
  set_time_limit(120s)
  tab = mended_kitchen()
  expect tab.is_disabled(previous) and tab.is_disabled(next)
  expect_dead_keys(tab)
  pour_to_end(tab)
  expect tab.is_enabled(previous) and tab.is_disabled(next)
  tab.click("Mop up")
  expect tab.is_disabled(previous) and tab.is_disabled(next)
  expect_dead_keys(tab)
}

test "stepping between notches keeps the followed guest, the star and all that's saved" {
  set_time_limit(120s)
  tab = mended_kitchen()
  pour_to_end(tab)
  click_cell(tab, 6, 7)
  before = saved(tab)
  expect after(tab, previous) == "305" and tab.texts(css(".clock")) == ["20.3 s"]
  expect after(tab, previous) == "294" and tab.texts(css(".clock")) == ["19.6 s"]
  tab.type("Time", "240")
  expect after(tab, previous) == "239" and after(tab, next) == "250"
  tab.type("Time", "217")
  expect after(tab, previous) == "0" and tab.is_disabled(previous) and tab.is_enabled(next)
  expect tab.is_visible("Following the Bishop") and awards(tab) == ["★"]
  expect saved(tab) == before
}

test "the . key pauses a pour at each serving in turn, and the star waits for the end" {
  set_time_limit(120s)
  tab = mended_kitchen()
  tab.click("Pour")
  tab.press(".")
  wait(1s)
  expect tab.is_visible("Go on") and tab.value("Time") == "217"
  expect tab.texts(css(".clock")) == ["14.5 s"]
  tab.click("Bowl charts")
  expect tab.texts(css(".chart small"))[0] == "1 of 6 at 14.5 s"
  tab.press("x")
  expect tab.is_visible("The soup's on its way! Mop up before you change the plumbing.")
  for _ in 0..8 { tab.press(".") }
  expect tab.value("Time") == "305" and awards(tab) == []
  tab.press(".")
  expect tab.value("Time") == "375" and tab.is_visible("Supper is served!") and awards(tab) == ["★"]
}

test "with no notches, a step goes from one end to the other" {
  set_time_limit(120s)
  tab = open_game()
  tab.click("9. Grand Stairs")
  pour_to_end(tab)
  expect tab.value("Time") == "498" and ticks(tab) == []
  expect after(tab, previous) == "0" and after(tab, next) == "498"
}

test "the step keys work from the slider, from the wall, and from a button that has just gone off" {
  set_time_limit(120s)
  tab = open_game()
  pour_to_end(tab)
  tab.press_in("Time", ",")
  expect tab.value("Time") == "305"
  tab.press_in(css("#wall"), ",")
  expect tab.value("Time") == "283"
  tab.type("Time", "93")
  expect after(tab, previous) == "0"
  tab.press(".")
  expect tab.value("Time") == "93"
}

test "a step key that's off doesn't call off a drag" {
  set_time_limit(120s)
  tab = open_game()
  point_at(tab, 5, 5)
  tab.pointer_down()
  tab.press(each(",", "."))
  tab.pointer_up()
  expect spare_cups(tab) == "2 left"
}
