// What earns a ★ or a ✓, what uses up the chance of a ★, and when an award is shown.
import test_tabs { BrowserTab, css, role, wait }
import ./player {
  ask_for_plan, awards, build_answer, chalk_plan, click_cell, color_at, mend_kitchen,
  mended_kitchen, nothing, one_chance, open_game, pour_to_end, set_bend, spare_cups, start_over,
  store_logbook,
}
import ./rules/bench { late_flood }
import ./rules/castle { suppers }
import ./rules/logbook { Logbook }

with test_tabs

test "a perfect first pour that's mopped up keeps its star through a later mess" {
  tab = mended_kitchen()
  tab.click("Pour")
  tab.click("Pause")
  tab.click("Plumb")
  expect awards(tab) == [] and not tab.is_visible(one_chance)
  tab.click("Mop up")
  expect tab.is_visible("1. Kitchen Stairs, served on the first pour")
  start_over(tab)
  pour_to_end(tab)
  expect awards(tab) == ["★"]
}

test "a perfect second pour that's cut short by a reload earns a ✓" {
  tab = open_game()
  tab.click("Pour")
  tab.click("Mop up")
  mend_kitchen(tab)
  tab.click("Pour")
  tab.reload()
  expect awards(tab) == ["✓"]
}

type Ending = watched | skipped | mopped | left | reloaded | changed_elsewhere

test "a pour earns the same however it ends, and shows nothing until then" {
  set_time_limit(300s)
  ending = each(Ending.all)
  (is_first, is_perfect, earned): (Bool, Bool, List<Text>) =
    each((true, true, ["★"]), (false, true, ["✓"]), (true, false, []))
  tab = open_game()
  if not is_first { pour_to_end(tab) }
  if is_perfect { mend_kitchen(tab) }
  tab.click("Pour")
  tab.click("Plumb")
  expect awards(tab) == [] and not tab.is_visible(one_chance)
  match ending {
    :watched => {
      tab.type("Time", "360")
      expect awards(tab) == []
      tab.click("Go on")
      wait(3s)
    }
    :skipped => tab.click("Skip to end")
    :mopped => tab.click("Mop up")
    :left => tab.click("2. Scullery Stairs")
    :reloaded => tab.reload()
    :changed_elsewhere => {
      other = open_game()
      other.click("Gutter")
      click_cell(other, 12, 2)
    }
  }

  expect awards(tab) == earned
}

test "a star stays in sight while its pour is wound back, and during the next" {
  tab = mended_kitchen()
  pour_to_end(tab)
  tab.type("Time", "30")
  expect awards(tab) == ["★"]
  tab.click("Skip to end")
  tab.click("Pour again")
  expect awards(tab) == ["★"]
}

test "a second tab's pour doesn't spoil the first one's suspense, or its star" {
  first = open_game()
  second = open_game()
  mend_kitchen(first)
  first.click("Pour")
  first.click("Pause")
  expect not second.is_visible(one_chance)
  pour_to_end(second)
  expect awards(first) == [] and awards(second) == ["★"]
  first.close()
  second.reload()
  expect awards(second) == ["★"]
}

test "a pour counts in a tab that missed another's change, and no stale pour is left playing" {
  tab = mended_kitchen()
  var logbook = Logbook()
  logbook.keep(suppers[0], suppers[0].as_found())
  store_logbook(tab, logbook, is_heard: false)
  tab.click("Pour")
  expect tab.is_disabled("Mop up") and awards(tab) == ["★"]
}

test "each staircase has its own award, and the last staircase leads on to the first that's unserved" {
  set_time_limit(120s)
  tab = mended_kitchen()
  pour_to_end(tab)
  tab.click("9. Grand Stairs")
  chalk_plan(tab)
  build_answer(tab)
  pour_to_end(tab)
  expect awards(tab) == ["★", "✓"] and tab.is_visible("On to the Scullery Stairs")
  expect tab.is_visible("1. Kitchen Stairs, served on the first pour")
  expect tab.is_visible("9. Grand Stairs, served")
}

test "a perfect first pour earns a star, which outlasts a reload and a later mess" {
  tab = mended_kitchen()
  pour_to_end(tab)
  tab.reload()
  expect spare_cups(tab) == "0 left"
  start_over(tab)
  pour_to_end(tab)
  expect tab.is_visible("1. Kitchen Stairs, served on the first pour")
}

test "mopping up a bad pour early doesn't save the star" {
  tab = open_game()
  tab.click("Pour")
  tab.click("Mop up")
  mend_kitchen(tab)
  pour_to_end(tab)
  expect tab.is_visible("1. Kitchen Stairs, served")
}

test "a reload, a second tab or full storage doesn't give the first chance back" {
  set_time_limit(120s)
  dodge = each("reload", "second tab", "full storage")
  first = open_game()
  second = if dodge == "second tab" { open_game() } else { first }
  if dodge == "full storage" { first.set_storage_full(true) }
  first.click("Pour")
  if dodge == "reload" { first.reload() }
  if dodge == "full storage" { first.click("Mop up") }
  mend_kitchen(second)
  pour_to_end(second)
  expect second.is_visible("1. Kitchen Stairs, served") and awards(first) == ["✓"]
}

test "stopping a pour while it looks perfect wins nothing" {
  var logbook = Logbook()
  logbook.keep(suppers[7], late_flood())
  tab = open_game()
  store_logbook(tab, logbook)
  tab.click("8. Attic Stairs")
  tab.click("Pour")
  tab.type("Time", "158")
  tab.click("Bowl charts")
  expect tab.count(css(".good-tone")) == 9 and tab.count(css(".outcome")) == 0
  tab.click("Skip to end")
  expect tab.texts(css(".outcome > *"))
    == ["8 of 9 guests happy", "The Nanny's slippers are flooded.", "Follow the Nanny"]
  expect tab.is_visible("8. Attic Stairs")
}

test "the Kitchen's chalk is free, but having it built costs the star once that's agreed to" {
  tab = open_game()
  tab.click("Have it built for me")
  tab.click("Cancel")
  expect tab.is_disabled("Undo") and tab.is_visible(one_chance)
  build_answer(tab)
  expect not tab.is_visible(one_chance)
  pour_to_end(tab)
  expect awards(tab) == ["✓"]
}

fn asking_in_library() -> BrowserTab {
  tab = open_game()
  tab.click("3. Library Stairs")
  ask_for_plan(tab)
  tab
}

fn mend_library(tab: BrowserTab) {
  for (column, row, bend) in [(7, 1, 14), (3, 5, 8), (14, 7, 8)] {
    set_bend(tab, column, row, bend)
  }

  click_cell(tab, 13, 5)
  tab.type("Counterweight", "2")
}

test "the plan costs the star, even after a reload" {
  set_time_limit(120s)
  tab = asking_in_library()
  expect tab.has_text(role(:dialog), "costs the star")
  tab.click("Chalk it")
  expect color_at(tab, 165, 288) != nothing and not tab.is_visible(one_chance)
  tab.reload()
  mend_library(tab)
  pour_to_end(tab)
  expect awards(tab) == ["✓"]
}

test "the cook's tip and a plan that's declined are free, and so is a plan after the star" {
  set_time_limit(120s)
  tab = asking_in_library()
  tab.click("Cancel")

  // This is just above the cup in column 3, row 5.
  expect color_at(tab, 165, 288) == nothing and tab.is_visible(one_chance)
  mend_library(tab)
  pour_to_end(tab)
  expect awards(tab) == ["★"]
  tab.click("Plumb")
  tab.click("Chalk a plan on the wall")
  expect not tab.is_visible(role(:dialog)) and tab.is_visible("Have it built for me")
  expect awards(tab) == ["★"]
}

test "a star that another tab earns while the cook asks about the chalk isn't taken away" {
  set_time_limit(120s)
  asking = asking_in_library()
  other = open_game()
  mend_library(other)
  other.click("Pour")
  asking.click("Chalk it")
  expect awards(asking) == ["★"]
}
