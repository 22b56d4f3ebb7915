// What a pour earns, and when that's shown.
import json
import test_tabs { wait }
import ./player { awards, click_cell, mend_kitchen, one_chance, open_game, pour_to_end }
import ./rules/castle { suppers }
import ./rules/logbook { Logbook }

with test_tabs

test "a perfect first pour that's mopped up keeps its star through a later mess" {
  tab = open_game()
  mend_kitchen(tab)
  tab.click("Pour")
  tab.click("Pause")
  tab.click("Plumb")
  expect awards(tab) == [] and not tab.is_visible(one_chance)
  tab.click("Mop up")
  expect tab.is_visible("1. Kitchen Stairs, served on the first pour")
  tab.click("Start over")
  tab.click("Put it back")
  pour_to_end(tab)
  expect awards(tab) == ["★"]
}

test "a perfect second pour that's cut short by a reload earns a tick" {
  tab = open_game()
  tab.click("Pour")
  tab.click("Mop up")
  mend_kitchen(tab)
  tab.click("Pour")
  tab.reload()
  expect awards(tab) == ["✓"]
}

type Ending = watched | skipped | mopped | left | reloaded | changed_elsewhere

test "a pour earns the same however it ends, and shows nothing until then" {
  set_time_limit(300s)
  ending = each(Ending.all)
  (is_first, is_perfect, earned): (Bool, Bool, List<Text>) =
    each((true, true, ["★"]), (false, true, ["✓"]), (true, false, []))
  tab = open_game()
  if not is_first { pour_to_end(tab) }
  if is_perfect { mend_kitchen(tab) }
  tab.click("Pour")
  tab.click("Plumb")
  expect awards(tab) == [] and not tab.is_visible(one_chance)
  match ending {
    :watched => {
      tab.type("Time", "360")
      expect awards(tab) == []
      tab.click("Go on")
      wait(3s)
    }
    :skipped => tab.click("Skip to end")
    :mopped => tab.click("Mop up")
    :left => tab.click("2. Scullery Stairs")
    :reloaded => tab.reload()
    :changed_elsewhere => {
      other = open_game()
      other.click("Gutter")
      click_cell(other, 12, 2)
    }
  }

  expect awards(tab) == earned
}

test "a star stays in sight while its pour is wound back, and during the next" {
  tab = open_game()
  mend_kitchen(tab)
  pour_to_end(tab)
  tab.type("Time", "30")
  expect awards(tab) == ["★"]
  tab.click("Skip to end")
  tab.click("Pour again")
  expect awards(tab) == ["★"]
}

test "a second tab's pour doesn't spoil the first one's suspense, or its star" {
  first = open_game()
  second = open_game()
  mend_kitchen(first)
  first.click("Pour")
  first.click("Pause")
  expect not second.is_visible(one_chance)
  pour_to_end(second)
  expect awards(first) == [] and awards(second) == ["★"]
  first.close()
  second.reload()
  expect awards(second) == ["★"]
}

test "a pour counts in a tab that missed another's change, and no stale pour is left playing" {
  tab = open_game()
  mend_kitchen(tab)
  var logbook = Logbook()
  logbook.keep(suppers[0], suppers[0].as_found())
  tab.store(:local, "logbook", json.encode(logbook), is_heard: false)
  tab.click("Pour")
  expect tab.is_disabled("Mop up") and awards(tab) == ["★"]
}

test "each staircase has its own award, and the last one leads on to the first that's unserved" {
  set_time_limit(120s)
  tab = open_game()
  mend_kitchen(tab)
  pour_to_end(tab)
  for button in ["9. Grand Stairs", "Ask the cook", "Chalk a plan on the wall", "Chalk it"] {
    tab.click(button)
  }

  tab.click("Have it built for me")
  tab.click("Build it")
  pour_to_end(tab)
  expect awards(tab) == ["★", "✓"] and tab.is_visible("On to the Scullery Stairs")
  expect tab.is_visible("1. Kitchen Stairs, served on the first pour")
  expect tab.is_visible("9. Grand Stairs, served")
}
