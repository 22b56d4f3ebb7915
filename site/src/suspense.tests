// Nothing that's shown gives away what happens after the time shown.
import test_tabs { BrowserTab, css }
import ./player { click_cell, mended_kitchen, open_game, pour_to_end, set_bend }
import ./time_slider { after, next, red_ticks, ticks, tip }

with test_tabs

// All the notches' ticks, and then the red ones'.
fn notches_at(tab: BrowserTab, tick: Int) -> (List<Int>, List<Int>) {
  tab.type("Time", "{tick}")
  (ticks(tab), red_ticks(tab))
}

test "a notch shows from its own tick on, both before and after the end has been seen" {
  set_time_limit(120s)
  tab = open_game()
  tab.click("Pour")
  for _ in 0..2 {
    for tick in [30, 50, 92] { expect notches_at(tab, tick) == ([], []) }
    expect after(tab, next) == "93" and ticks(tab) == [93] and red_ticks(tab) == []
    expect notches_at(tab, 120) == ([93], [93])
    expect notches_at(tab, 130) == ([93, 126], [93])
    expect notches_at(tab, 217) == ([93, 126, 148, 217], [93, 126, 148])
    expect notches_at(tab, 375) == ([93, 126, 148, 217, 228, 250, 261, 283, 305], [93, 126, 148])
    expect tab.texts(css(".bad-tone b")) == ["Ladle J", "Ladle M", "Ladle O"]
  }

  tab.click("Pour again")
  expect ticks(tab) == []
}

test "a notch is pale again when the pour is wound back to before its guest was unhappy" {
  set_time_limit(120s)
  tab = mended_kitchen()
  set_bend(tab, 5, 5, 18)
  pour_to_end(tab)
  all = ticks(tab)
  expect tab.value("Time") == "526" and all.size == 8 and red_ticks(tab) == all
  expect notches_at(tab, 310) == (all, []) and notches_at(tab, 432) == (all, [])
  expect notches_at(tab, 433) == (all, [217]) and tip(tab, 1) == ["1 Queen, 14.5 s"]
  expect notches_at(tab, 216) == ([], [])
}

// All that the page says, with the notches' colors, but without the star that the end may bring.
fn told(tab: BrowserTab, tick: Int) -> List<Text> {
  tab.type("Time", "{tick}")
  var parts: List<Text> = ["{ticks(tab)} {red_ticks(tab)}"]
  for sheet in ["Cup charts", "Bowl charts"] {
    tab.click(sheet)
    parts.extend(tab.texts(css("main, aside")))
  }

  parts
}

test "seeing the end changes nothing that's told of an earlier time" {
  set_time_limit(240s)
  (column, row, bend) = each((5, 5, 18), (1, 3, 7), (2, 1, 9))
  tab = mended_kitchen()
  set_bend(tab, column, row, bend)
  tab.click("Pour")
  click_cell(tab, 6, 7)
  earlier = [100, 230, 290, 340]
  at_first = earlier.map(tick => told(tab, tick))
  tab.click("Skip to end")
  expect earlier.map(tick => told(tab, tick)) == at_first
}
