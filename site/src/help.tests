// How to play.
import test_tabs { css, role }
import ./player { open_game }

with test_tabs

test "the rules open and close, and keys don't reach the stairs behind them" {
  tab = open_game()
  tab.click("How to play")
  expect tab.is_visible(role(:dialog))
  tab.press("p")
  tab.press("escape")
  expect not tab.is_visible(role(:dialog)) and tab.is_disabled("Mop up")
}

test "the rules explain following and each mark" {
  tab = open_game()
  tab.click("How to play")
  for words in ["Follow a guest", "emptied early", "sent too much", "late", "never emptied"] {
    expect tab.texts(css(".help b")).has(words)
  }
}

test "the rules explain the notches, and list the keys that step between them" {
  tab = open_game()
  tab.click("How to play")
  for words in ["Notches", "Previous serving", "Next serving"] {
    expect tab.texts(css(".help b")).has(words)
  }

  keys = tab.texts(css("dl.shortcuts dt, dl.shortcuts dd")).join(" ")
  expect keys.contains("Previous serving , Next serving .")
}
