// Where the time slider's notches are, their colors and their tooltips.
import test_tabs { css }
import ./player {
  mended_kitchen, open_game, open_on_touch_screen, pour_to_end, set_bend, tied_tower,
}
import ./time_slider { after, along, next, previous, red_ticks, ticks, tip }

with test_tabs

test "the mended Kitchen has nine pale notches, just while there's soup on the stairs" {
  set_time_limit(120s)
  tab = mended_kitchen()
  expect ticks(tab) == []
  pour_to_end(tab)
  expect ticks(tab) == [217, 228, 239, 250, 261, 272, 283, 294, 305] and red_ticks(tab) == []
  expect tip(tab, 3) == ["3 Bishop, 15.9 s"]
  tab.click("Mop up")
  expect ticks(tab) == []
}

test "a bend that's too high gives the King and the Queen red notches" {
  set_time_limit(120s)
  tab = mended_kitchen()
  set_bend(tab, 1, 3, 7)
  pour_to_end(tab)
  expect ticks(tab).size == 9 and red_ticks(tab) == [228, 288]
  expect tip(tab, 1) == ["2 King, 15.2 s"] and tip(tab, 7) == ["1 Queen, 19.2 s"]
  expect tab.texts(css(".bad-tone b")) == ["Cup B", "Cup C"]
  expect tab.texts(css(".bad-tone small")) == [
    "Sent too much for the Queen. Late for the Queen. Sent 8",
    "Emptied early for the King. Sent 6, holds 2",
  ]
}

test "the Duchess and the Knight share a notch when they tie" {
  set_time_limit(120s)
  tab = tied_tower()
  pour_to_end(tab)
  expect ticks(tab).size == 8 and red_ticks(tab) == [275]
  expect tip(tab, 5) == ["5 Duchess and 6 Knight, 18.3 s"]
  expect tab.texts(css(".bad-tone small"))[1].starts_with("Late for the Duchess.")
  tab.type("Time", "263")
  expect after(tab, next) == "275" and after(tab, next) == "296"
}

test "notches that are a tick apart can each be pointed at" {
  set_time_limit(120s)
  tab = tied_tower()
  set_bend(tab, 1, 3, 6)
  pour_to_end(tab)
  expect ticks(tab)[4..6] == [275, 276]

  // They're under a pixel apart, so each is pointed at from its own side.
  expect tip(tab, 5, aside: -1) == ["5 Duchess, 18.3 s"]
  expect tip(tab, 6, aside: 1) == ["6 Knight, 18.4 s"]
}

test "the slider can be pressed just above a notch, and dragged along the rest" {
  set_time_limit(120s)
  tab = open_game()
  pour_to_end(tab)
  (slider, notches) = (tab.bounding_box("Time"), tab.bounding_boxes(css(".notch")))
  expect not notches.any(notch => notch.overlaps(slider))
  across = notches.map(notch => along(slider, notch))
  tab.point_at("Time", across[0], slider.height - 1.0)
  tab.pointer_down()
  expect tab.value("Time") == "93"
  tab.point_at("Time", across[8], slider.height + 4.0)
  tab.pointer_up()
  expect tab.value("Time") == "305"
}

test "the notches and both step buttons fit on a phone" {
  set_time_limit(120s)
  tab = open_on_touch_screen(each(320, 390), 800)
  pour_to_end(tab)
  expect not tab.overflows_horizontally(css("html")) and red_ticks(tab) == [93, 126, 148]
  controls = tab.bounding_boxes(css(".controls :is(button, input), .ledger"))
  for notch in tab.bounding_boxes(css(".notch")) {
    expect not controls.any(control => control.overlaps(notch))
  }

  tab.tap(previous)
  expect tab.value("Time") == "305"
  tab.tap(next)
  expect tab.value("Time") == "375"
}
