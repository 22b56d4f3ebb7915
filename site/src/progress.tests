// Going between staircases, and what's remembered.
import json
import test_tabs { css, wait }
import ./player { click_cell, drag, mend_kitchen, open_game, pour_to_end, spare_cups }
import ./rules/bench { late_flood }
import ./rules/castle { suppers }
import ./rules/logbook { Logbook }

with test_tabs

test "a perfect first pour earns a star, which outlasts a reload and a later mess" {
  tab = open_game()
  mend_kitchen(tab)
  pour_to_end(tab)
  tab.reload()
  expect spare_cups(tab) == "0 left"
  tab.click("Start over")
  tab.click("Put it back")
  pour_to_end(tab)
  expect tab.is_visible("1. Kitchen Stairs, served on the first pour")
}

test "mopping up a bad pour early doesn't save the star" {
  tab = open_game()
  tab.click("Pour")
  tab.click("Mop up")
  mend_kitchen(tab)
  pour_to_end(tab)
  expect tab.is_visible("1. Kitchen Stairs, served")
}

test "a reload, a second tab or full storage doesn't give the first chance back" {
  set_time_limit(120s)
  dodge = each("reload", "second tab", "full storage")
  first = open_game()
  second = if dodge == "second tab" { open_game() } else { first }
  if dodge == "full storage" { first.set_storage_full(true) }
  first.click("Pour")
  if dodge == "reload" { first.reload() }
  if dodge == "full storage" { first.click("Mop up") }
  mend_kitchen(second)
  pour_to_end(second)
  expect second.is_visible("1. Kitchen Stairs, served") and first.texts(css("nav span")) == ["✓"]
}

test "stopping a pour while it looks perfect wins nothing" {
  var logbook = Logbook()
  logbook.keep(suppers[7], late_flood())
  tab = open_game()
  tab.store(:local, "logbook", json.encode(logbook))
  tab.click("8. Attic Stairs")
  tab.click("Pour")
  tab.type("Time", "158")
  tab.click("Bowl charts")
  expect tab.count(css(".good-tone")) == 9 and tab.count(css(".outcome")) == 0
  tab.click("Skip to end")
  expect tab.texts(css(".outcome > *"))
    == ["8 of 9 guests happy", "The Nanny's slippers are flooded.", "Follow the Nanny"]
  expect tab.is_visible("8. Attic Stairs")
}

test "another staircase has none of this one's pour, charts or undo" {
  tab = open_game()
  click_cell(tab, 5, 5)
  tab.click("Pour")
  tab.click("7. Gallery Stairs")
  expect spare_cups(tab) == "4 left" and tab.is_disabled("Undo") and tab.is_disabled("Mop up")
  tab.click("Cup charts")
  expect tab.is_visible("Pour the soup, and the levels will be charted here.")
  tab.reload()
  expect tab.texts(css("h2")) == ["The Gallery Stairs"]
  tab.click("1. Kitchen Stairs")
  expect spare_cups(tab) == "2 left"
}

test "an undo and a redo are both saved" {
  first = open_game()
  second = open_game()
  click_cell(first, 5, 5)
  first.click("Undo")
  expect spare_cups(second) == "3 left"
  first.click("Redo")
  expect spare_cups(second) == "2 left"
}

test "two tabs share their plumbing, and neither can undo the other's work" {
  first = open_game()
  second = open_game()
  click_cell(first, 5, 5)
  click_cell(second, 11, 8)
  expect spare_cups(first) == "1 left" and first.is_disabled("Undo")
}

test "the game can be played when nothing can be saved" {
  tab = open_game()
  tab.set_storage_full(true)
  mend_kitchen(tab)
  pour_to_end(tab)
  expect tab.is_visible("Supper is served!")
}

test "the Scullery can be finished by hand" {
  set_time_limit(120s)
  tab = open_game()
  tab.click("2. Scullery Stairs")
  click_cell(tab, 6, 8)
  tab.type("Counterweight", "5")
  click_cell(tab, 4, 9)
  click_cell(tab, 2, 10)
  tab.click("Gutter")
  drag(tab, (6, 9), (5, 9))
  drag(tab, (4, 10), (3, 10))
  pour_to_end(tab)
  expect tab.is_visible("The Nanny's slippers are flooded.")
  click_cell(tab, 2, 11)
  pour_to_end(tab)
  expect tab.is_visible("On to the Library Stairs")
}

test "the whole castle can be fed" {
  set_time_limit(120s)
  var logbook = Logbook()
  for supper in suppers { logbook.keep(supper, supper.solution) }
  tab = open_game()
  tab.store(:local, "logbook", json.encode(logbook))
  for next in suppers[1..] {
    pour_to_end(tab)
    tab.click("On to the {next.name} Stairs")
  }

  pour_to_end(tab)
  expect tab.is_visible("That's all nine staircases. Arise, Royal Plumber of Soup!")
}

const unreadable = "Your saved game couldn't be read, so you're starting afresh."

test "a logbook that can't be read is reported, until there's a new one" {
  tab = open_game()
  click_cell(tab, 11, 8)
  expect not tab.is_visible(unreadable)
  tab.store(:local, "logbook", "garbage", is_heard: false)
  tab.reload()
  expect spare_cups(tab) == "3 left" and tab.is_visible(unreadable)
  click_cell(tab, 5, 5)
  tab.reload()
  expect spare_cups(tab) == "2 left" and not tab.is_visible(unreadable)
}

test "the notice comes just when saved text is unreadable, and stays up" {
  set_time_limit(240s)
  (saved, is_damaged): (Text?, Bool) = each(
    (none, false),
    (some(json.encode(Logbook())), false),
    (some(""), true),
    (some(`{"last_opened":0,"entries":{"Kitch`), true),
    (some(`{"last_opened":9}`), true),
    (some(`{"entries":{"Kitchen":{"standing":"knighted"}}}`), true),
  )
  tab = open_game()
  click_cell(tab, 5, 5)
  tab.store(:local, "logbook", saved, is_heard: false)
  tab.reload()
  wait(12s)
  expect spare_cups(tab) == "3 left" and tab.is_visible(unreadable) == is_damaged
}

test "a page that's open when the logbook is damaged loses nothing, and doesn't say that it has" {
  tab = open_game()
  click_cell(tab, 5, 5)
  tab.store(:local, "logbook", "garbage")
  expect spare_cups(tab) == "2 left" and not tab.is_visible(unreadable)
  click_cell(tab, 11, 8)
  tab.reload()
  expect spare_cups(tab) == "1 left" and not tab.is_visible(unreadable)
}
