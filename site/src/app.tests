// A pour as it plays: the picture, the ledger and the controls.
import test_tabs { css, wait }
import ./player { click_cell, color_at, open_game, pour_to_end }

with test_tabs

const soup = "#ff8f1f"
const slipper_pink = "#f4b6d2"

test "the Queen stands on a carpet, in dry slippers" {
  tab = open_game()
  expect color_at(tab, 50, 333, layer: "#backdrop") == "#97283c"
  expect color_at(tab, 130, 327) == slipper_pink
}

test "the ledger and the top cup show the moment that the pour is wound to" {
  tab = open_game()
  tab.click("Pour")

  // Spoonfuls leave on ticks 1, 5, 9 and so on, and each is in the cup three ticks later.
  tab.type("Time", "30")
  expect tab.texts(css(".clock")) == ["2.0 s"]
  expect tab.texts(css(".ledger")) == ["8 boiled over = 7 in vessels + 1 on the way + 0 spilled"]
  expect color_at(tab, 134, 118) == soup and color_at(tab, 134, 108) != soup
  tab.type("Time", "54")
  expect color_at(tab, 134, 108) == soup
}

test "each of the ledger's four numbers stands by its own label" {
  tab = open_game()
  tab.click("7. Gallery Stairs")
  click_cell(tab, 18, 1)
  tab.click("Pour")

  // The cup's first surge of 7 is on the floor by tick 52, and its second leaves on ticks 53 to 59.
  // Spoonfuls reach the cup on ticks 60, 64 and 68, and one more sets off on 69.
  tab.type("Time", "70")
  expect tab.texts(css(".ledger")) == ["18 boiled over = 3 in vessels + 8 on the way + 7 spilled"]
}

test "a pour can be paused, hurried and mopped up" {
  tab = open_game()
  expect tab.is_disabled("Mop up") and tab.is_disabled("Skip to end")
  tab.click("Pour")
  wait(1s)
  tab.click("Pause")
  paused_at = tab.value("Time")
  wait(1s)
  expect paused_at != "0" and tab.value("Time") == paused_at

  // This pour takes 25 seconds at the usual speed.
  tab.click("3×")
  tab.click("Go on")
  wait(9s)
  expect tab.is_visible("Pour again")
  tab.click("Mop up")
  expect tab.texts(css(".ledger")) == ["0 boiled over = 0 in vessels + 0 on the way + 0 spilled"]
}

test "at half speed a pour takes twice as long, and ends as it would have" {
  tab = open_game()
  tab.click("½×")
  tab.click("Pour")
  wait(4s)

  // The clock starts at the first frame, which may be a quarter of a second in coming.
  expect tab.value("Time").to_int() is some(28..=30)
  tab.click("Skip to end")
  expect tab.value("Time") == "375" and tab.texts(css(".clock")) == ["25.0 s"]
  expect tab.is_visible("6 of 9 guests happy")
}

test "the Bishop, who has no cup, has soup on his slippers until it's mopped up" {
  tab = open_game()
  pour_to_end(tab)
  expect color_at(tab, 330, 427) == soup and color_at(tab, 130, 327) == slipper_pink
  tab.click("Mop up")
  expect color_at(tab, 330, 427) == slipper_pink
}

test "the bowls, place cards and puddles show how each guest has done" {
  tab = open_game()
  pour_to_end(tab)

  // Each pair is the Queen's, who has all 6 spoonfuls, and then the Bishop's, who has 2.
  expect (color_at(tab, 86, 301), color_at(tab, 286, 401)) == (soup, "#b9a98c")
  expect (color_at(tab, 100, 342), color_at(tab, 300, 442)) == ("#b4e6a0", "#ffab9e")
  expect (color_at(tab, 80, 330), color_at(tab, 280, 430)) == ("#000000", soup)
}

test "a spoonful is drawn in the air just while the ledger has it on its way" {
  tab = open_game()
  tab.click("Pour")
  tab.type("Time", "28")
  expect tab.has_text(css(".ledger"), "+ 0 on the way") and color_at(tab, 127.6, 52) == "#000000"
  tab.type("Time", "30")
  expect tab.has_text(css(".ledger"), "+ 1 on the way") and color_at(tab, 127.6, 52) == soup
}

test "the sound stays off once it's turned off" {
  tab = open_game()
  expect tab.attribute("Sound", "aria-pressed") == "true"
  tab.click("Sound")
  tab.reload()
  expect tab.attribute("Sound", "aria-pressed") == "false"
}

test "random clicks and keys break nothing" {
  set_time_limit(300s)
  open_game().run_random_steps(60)
}
