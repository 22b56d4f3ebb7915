// What's saved, in one tab or two, and what happens when it can't be written or read.
import json
import test_tabs { wait }
import ./player { click_cell, mend_kitchen, open_game, pour_to_end, spare_cups }
import ./rules/logbook { Logbook }

with test_tabs

test "an undo and a redo are both saved" {
  first = open_game()
  second = open_game()
  click_cell(first, 5, 5)
  first.click("Undo")
  expect spare_cups(second) == "3 left"
  first.click("Redo")
  expect spare_cups(second) == "2 left"
}

test "two tabs share their plumbing, and neither can undo the other's work" {
  first = open_game()
  second = open_game()
  click_cell(first, 5, 5)
  click_cell(second, 11, 8)
  expect spare_cups(first) == "1 left" and first.is_disabled("Undo")
}

test "the game can be played when nothing can be saved" {
  tab = open_game()
  tab.set_storage_full(true)
  mend_kitchen(tab)
  pour_to_end(tab)
  expect tab.is_visible("Supper is served!")
}

const unreadable = "Your saved game couldn't be read, so you're starting afresh."

test "a logbook that can't be read is reported, until there's a new one" {
  tab = open_game()
  click_cell(tab, 11, 8)
  expect not tab.is_visible(unreadable)
  tab.store(:local, "logbook", "garbage", is_heard: false)
  tab.reload()
  expect spare_cups(tab) == "3 left" and tab.is_visible(unreadable)
  click_cell(tab, 5, 5)
  tab.reload()
  expect spare_cups(tab) == "2 left" and not tab.is_visible(unreadable)
}

test "the notice of a lost game comes just when the saved text is unreadable, and stays up" {
  set_time_limit(240s)
  (saved, is_damaged): (Text?, Bool) = each(
    (none, false),
    (some(json.encode(Logbook())), false),
    (some(""), true),
    (some(`{"last_opened":0,"entries":{"Kitch`), true),
    (some(`{"last_opened":9}`), true),
    (some(`{"entries":{"Kitchen":{"standing":"knighted"}}}`), true),
  )
  tab = open_game()
  click_cell(tab, 5, 5)
  tab.store(:local, "logbook", saved, is_heard: false)
  tab.reload()
  wait(12s)
  expect spare_cups(tab) == "3 left" and tab.is_visible(unreadable) == is_damaged
}

test "a page that's open when the logbook is damaged loses nothing, and doesn't say that it has" {
  tab = open_game()
  click_cell(tab, 5, 5)
  tab.store(:local, "logbook", "garbage")
  expect spare_cups(tab) == "2 left" and not tab.is_visible(unreadable)
  click_cell(tab, 11, 8)
  tab.reload()
  expect spare_cups(tab) == "1 left" and not tab.is_visible(unreadable)
}
