// The notches on the time slider, and stepping between them.
import test_tabs { BrowserTab, css, role, wait }
import ./player { mended_kitchen, open_game, pour_to_end, set_bend, tied_tower }

with test_tabs

// The tick that the slider's thumb is at when it's above each of these notches. A notch is drawn
// 6 pixels in from the right of its box.
fn ticks(tab: BrowserTab, selector: Str = ".notch") -> List<Int> {
  if tab.count(css(selector)) == 0 { return [] }
  slider = tab.bounding_box("Time")
  last_tick = tab.attribute("Time", "max")?.to_float() else panic("the slider has no end")
  tab.bounding_boxes(css(selector)).map(box => {
    share = (box.x + box.width - 6.0 - slider.x - 8.0) / (slider.width - 16.0)
    (share * last_tick).round().to_int_clamped()
  })
}

fn red_ticks(tab: BrowserTab) -> List<Int> { ticks(tab, ".unhappy") }

// Points at where the notch is drawn, counting from 1.
fn tip(tab: BrowserTab, number: Int) -> List<Text> {
  notch = css(".notch:nth-child({number})")
  tab.point_at(notch, tab.bounding_box(notch).width - 6.0, 4)
  wait(1s)
  tab.texts(role(:tooltip))
}

test "the mended Kitchen has nine notches, just while there's soup on the stairs" {
  set_time_limit(120s)
  tab = mended_kitchen()
  expect ticks(tab) == []
  pour_to_end(tab)
  expect ticks(tab) == [217, 228, 239, 250, 261, 272, 283, 294, 305] and red_ticks(tab) == []
  expect tip(tab, 3) == ["3 Bishop, 15.9 s"]
  tab.click("Mop up")
  expect ticks(tab) == []
}

test "a bend that's too high gives the King and the Queen red notches" {
  set_time_limit(120s)
  tab = mended_kitchen()
  set_bend(tab, 1, 3, 7)
  pour_to_end(tab)
  expect ticks(tab).size == 9 and red_ticks(tab) == [228, 288]
  expect tip(tab, 1) == ["2 King, 15.2 s"] and tip(tab, 7) == ["1 Queen, 19.2 s"]
  expect tab.texts(css(".bad-tone b")) == ["Cup B", "Cup C"]
  expect tab.texts(css(".bad-tone small")) == [
    "Sent too much for the Queen. Late for the Queen. Sent 8",
    "Emptied early for the King. Sent 6, holds 2",
  ]
}

test "notches don't give the ending away, but stay red once it's been seen" {
  set_time_limit(120s)
  tab = open_game()
  tab.click("Pour")
  tab.type("Time", "30")
  expect ticks(tab) == [93, 126, 148, 217, 228, 250, 261, 283, 305] and red_ticks(tab) == []
  tab.type("Time", "120")
  expect red_ticks(tab) == [93]
  tab.click("Skip to end")
  expect red_ticks(tab) == [93, 126, 148]
  expect tab.texts(css(".bad-tone b")) == ["Ladle J", "Ladle M", "Ladle O"]
  tab.type("Time", "30")
  expect red_ticks(tab) == [93, 126, 148]
  tab.click("Skip to end")
  tab.click("Pour again")
  expect red_ticks(tab) == []
}

test "the Duchess and the Knight share a notch when they tie" {
  set_time_limit(120s)
  tab = tied_tower()
  pour_to_end(tab)
  expect ticks(tab).size == 8 and red_ticks(tab) == [275]
  expect tip(tab, 5) == ["5 Duchess and 6 Knight, 18.3 s"]
  expect tab.texts(css(".bad-tone small"))[1].starts_with("Late for the Duchess.")
}

test "notches that are a tick apart can each be pointed at" {
  set_time_limit(120s)
  tab = tied_tower()
  set_bend(tab, 1, 3, 6)
  pour_to_end(tab)
  expect ticks(tab)[4..6] == [275, 276]

  // They're under a pixel apart, so each is pointed at from its own side.
  tab.point_at(css(".notch:nth-child(5)"), 4, 4)
  wait(1s)
  expect tab.texts(role(:tooltip)) == ["5 Duchess, 18.3 s"]
  tab.hover(css(".notch:nth-child(6)"))
  wait(1s)
  expect tab.texts(role(:tooltip)) == ["6 Knight, 18.4 s"]
}

test "the slider can be pressed just above a notch, and dragged along the rest" {
  set_time_limit(120s)
  tab = open_game()
  pour_to_end(tab)
  (slider, notches) = (tab.bounding_box("Time"), tab.bounding_boxes(css(".notch")))
  expect not notches.any(notch => notch.overlaps(slider))
  across = notches.map(notch => notch.x + notch.width - 6.0 - slider.x)
  tab.point_at("Time", across[0], slider.height - 1.0)
  tab.pointer_down()
  expect tab.value("Time") == "93"
  tab.point_at("Time", across[8], slider.height + 4.0)
  tab.pointer_up()
  expect tab.value("Time") == "305"
}
