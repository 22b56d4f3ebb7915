// How to play.
import test_tabs { css, role }
import ./player { open_game, press_all }

with test_tabs

test "How to play opens and closes, and keys don't reach the stairs behind it" {
  tab = open_game()
  tab.click("How to play")
  expect tab.is_visible(role(:dialog))
  press_all(tab, "p escape")
  expect not tab.is_visible(role(:dialog)) and tab.is_disabled("Mop up")
}

test "How to play explains following and each mark" {
  tab = open_game()
  tab.click("How to play")
  for words in ["Follow a guest", "emptied early", "sent too much", "late", "never emptied"] {
    expect tab.texts(css(".help b")).has(words)
  }
}

test "How to play explains the notches, and lists the keys that step between them" {
  tab = open_game()
  tab.click("How to play")
  for words in ["Notches", "Previous serving", "Next serving"] {
    expect tab.texts(css(".help b")).has(words)
  }

  keys = tab.texts(css("dl.shortcuts dt, dl.shortcuts dd")).join(" ")
  expect keys.contains("Previous serving , Next serving .")
}
