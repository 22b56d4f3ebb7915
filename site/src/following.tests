// Following a guest's soup back up the wall.
import test_tabs { BrowserTab, css, wait }
import ./player {
  awards, click_cell, click_point, color_at, drag, mended_kitchen, nothing, open_game,
  open_on_touch_screen, order, pixel_at, pour_to_end, press_all, saved, scale_of, set_bend,
  tap_cell,
}

with test_tabs

fn followed(tab: BrowserTab) -> List<Text> { tab.texts(css(".following b")) }

// Each chart's name, and how many of the guest's spoonfuls it says came by.
fn listed(tab: BrowserTab) -> Text {
  counts = tab.texts(css(".share")).map(share => Text(share.cut(' ').0))
  names = tab.texts(css(".chart b"))
  List.filled_by(names.size, index => "{names[index]} {counts[index]}").join(", ")
}

fn follow_by_chart(tab: BrowserTab, name: Str) {
  tab.click("Bowl charts")
  tab.click(css(".chart b", text: name))
}

test "the verdict's guest stays followed through a mop and a pour, until the stairs are left" {
  set_time_limit(120s)
  tab = mended_kitchen()
  set_bend(tab, 1, 3, 7)
  pour_to_end(tab)
  expect tab.texts(css(".bad-tone b")) == ["Cup B", "Cup C"]
  tab.click("Bowl charts")
  expect order(tab) == "2; 3; 4; 5; 6; 7; 1; 8; 9" and followed(tab) == []
  tab.click("Follow the Queen")
  expect followed(tab) == ["Following the Queen"] and listed(tab) == "Cup A 8, Ladle K 8, Cup B 8"
  expect tab.texts(css(".share"))[0] == "8 of the Queen's spoonfuls came by"
  tab.click("Mop up")
  tab.click("Cup charts")
  expect tab.is_visible("Last pour:") and listed(tab) == "Cup A 8, Ladle K 8, Cup B 8"
  set_bend(tab, 1, 3, 6)
  pour_to_end(tab)
  expect followed(tab) == ["Following the Queen"] and listed(tab) == "Cup A 6, Ladle K 6, Cup B 6"
  tab.click("2. Scullery Stairs")
  tab.click("1. Kitchen Stairs, served")
  expect followed(tab) == []
  pour_to_end(tab)
  expect followed(tab) == [] and tab.count(css(".chart")) == 19
}

test "an empty bowl lists the parts on its routes, and the one that never emptied" {
  set_time_limit(120s)
  tab = mended_kitchen()
  set_bend(tab, 5, 5, 18)
  pour_to_end(tab)
  expect tab.is_visible("The Queen's slippers are flooded.")
  expect tab.texts(css(".bad-tone b")) == ["Cup D"]
  expect tab.texts(css(".bad-tone .account")) == ["Reached 12 = sent 0 + let past 0 + holds 12"]
  follow_by_chart(tab, "3 Bishop")
  expect listed(tab) == "Cup A 0, Ladle K 0, Ladle L 0, Ladle M 0, Cup D 0"
  expect tab.is_visible("The Bishop's bowl is empty, so the routes to it are included.")
  expect tab.has_text(css(".bad-tone small"), "Never emptied for the Bishop.")
  tab.press_in("Time", "left")
  expect tab.count(css(".bad-tone")) == 0 and tab.count(css(".chart")) == 5
}

test "following a guest includes the soup on their slippers, and a bowl that's cut off says so" {
  set_time_limit(120s)
  tab = mended_kitchen()
  tab.click("Gutter")
  click_cell(tab, 3, 5)
  tab.click("Flip")
  pour_to_end(tab)
  tab.click("Bowl charts")
  expect tab.texts(css(".chart small"))[0]
    == "6 of 6 at 14.5 s, 18 on slippers from Cup C and elsewhere"
  follow_by_chart(tab, "1 Queen")
  expect listed(tab) == "Cup A 24, Ladle K 24, Cup B 12, Ladle L 12, Cup C 12"
  expect tab.count(css(".routes")) == 0
  follow_by_chart(tab, "2 King")
  expect followed(tab) == ["Following the King"] and listed(tab) == ""
  expect tab.is_visible("No route leads to the King's bowl.")
}

test "the keyboard follows a guest in a paused pour, which stays paused, locked and unrewarded" {
  set_time_limit(120s)
  tab = mended_kitchen()
  tab.press("p")
  tab.press("p")
  (time, before) = (tab.value("Time"), saved(tab))
  tab.focus("Cup charts")
  tab.press("right")
  expect tab.is_visible("Nobody has any soup.")
  for key in ["tab", "tab", "enter"] { tab.press(key) }
  expect followed(tab) == ["Following the Queen"] and listed(tab) == "Cup A 0, Ladle K 0, Cup B 0"
  expect tab.is_visible("Go on") and tab.value("Time") == time and awards(tab) == []
  tab.press("x")
  expect tab.is_visible("The soup's on its way! Mop up before you change the plumbing.")
  expect saved(tab) == before
  tab.press_in("Skip to end", "enter")
  expect listed(tab) == "Cup A 6, Ladle K 6, Cup B 6" and awards(tab) == ["★"]
}

type Release = escape | button | reload | other_tab

test "a guest is let go by Escape, the button, a reload, or another tab's plumbing" {
  set_time_limit(120s)
  tab = open_game()
  pour_to_end(tab)
  follow_by_chart(tab, "2 King")
  expect followed(tab) == ["Following the King"]
  match each(Release.all) {
    :escape => tab.press("escape")
    :button => tab.click("Let go")
    :reload => tab.reload()
    :other_tab => click_cell(open_game(), 9, 2)
  }

  expect followed(tab) == []
}

test "a guest can be followed from the last pour's charts, but not before there's been a pour" {
  tab = open_game()
  tab.click("Bowl charts")
  expect tab.count(css(".chart")) == 0
  pour_to_end(tab)
  tab.click("Mop up")
  follow_by_chart(tab, "3 Bishop")
  expect listed(tab) == "Cup A 8, Ladle H 8, Ladle I 8, Ladle J 8"
}

test "the Bishop can be clicked once there's soup, and Escape brings back every chart" {
  set_time_limit(120s)
  tab = mended_kitchen()
  click_cell(tab, 6, 7)
  expect followed(tab) == []
  pour_to_end(tab)
  tab.click("Plumb")
  click_cell(tab, 6, 7)
  expect listed(tab) == "Cup A 6, Ladle K 6, Ladle L 6, Ladle M 6, Cup D 6"
  expect tab.texts(css(".account")) == [
    "Reached 76 = sent 72 + let past 0 + holds 4",
    "Reached 72 = sent 8 + let past 64 + holds 0",
    "Reached 64 = sent 8 + let past 56 + holds 0",
    "Reached 56 = sent 8 + let past 48 + holds 0",
    "Reached 8 = sent 6 + let past 0 + holds 2",
  ]
  tab.press("escape")
  expect tab.count(css(".chart")) == 19 and tab.count(css(".share")) == 0
  expect tab.count(css(".bad-tone")) == 0 and awards(tab) == ["★"]
}

test "winding back takes a trail back, and another guest's bowl takes over" {
  set_time_limit(120s)
  tab = mended_kitchen()
  pour_to_end(tab)
  click_cell(tab, 6, 7)
  tab.type("Time", "240")
  expect listed(tab) == "Cup A 2, Ladle K 2, Ladle L 2, Ladle M 2, Cup D 2"
  expect tab.texts(css(".account"))[4] == "Reached 6 = sent 6 + let past 0 + holds 0"
  tab.click("Bowl charts")
  expect order(tab) == "1; 2; 3"
  click_cell(tab, 7, 8)
  expect followed(tab) == ["Following the Wizard"]
  expect listed(tab) == "Cup A 0, Ladle K 0, Ladle L 0, Ladle M 0, Ladle N 0, Cup E 0"
  expect tab.texts(css(".account"))[4..]
    == ["Reached 28 = sent 6 + let past 22 + holds 0", "Reached 4 = sent 0 + let past 0 + holds 4"]
  expect tab.count(css(".bad-tone")) == 0
}

test "clicking a guest's hat changes nothing that's saved or poured, whatever tool is held" {
  set_time_limit(120s)
  tab = open_game()
  tab.click(each("Siphon cup", "Gutter", "Erase"))
  pour_to_end(tab)
  before = saved(tab)
  click_point(tab, 325, 370)
  expect followed(tab) == ["Following the Bishop"]
  expect tab.is_visible("Pour again") and saved(tab) == before
}

test "Enter on the wall follows a guest while the pour plays on" {
  set_time_limit(120s)
  tab = open_game()
  tab.click("Pour")
  tab.focus(css("#wall"))
  press_all(tab, "down down down down enter")
  expect followed(tab) == ["Following the Queen"] and listed(tab) == "Cup A 0, Ladle H 0, Cup B 0"

  // This is on the cursor's frame.
  expect color_at(tab, 150, 290) != "#000000"
  tab.click("3×")
  wait(6s)
  expect tab.is_visible("Pause") and listed(tab) == "Cup A 6, Ladle H 6, Cup B 6"
}

test "on a phone, a tap on a guest follows them, and a tap on Let go stops that" {
  set_time_limit(120s)
  tab = open_on_touch_screen(390, 800)
  pour_to_end(tab)
  tap_cell(tab, 4, 6)
  expect followed(tab) == ["Following the King"]
  expect listed(tab) == "Cup A 6, Ladle H 6, Ladle I 6, Cup C 6"
  expect not tab.overflows_horizontally(css("html"))
  tab.tap("Let go")
  expect followed(tab) == [] and tab.count(css(".chart")) == 16
}

fn opacity_at(tab: BrowserTab, x: F64, y: F64) -> Int { pixel_at(tab, x, y).a }

// Looks for the light alone, near the edges of each cell in the Kitchen's upper left.
fn lit_cells(tab: BrowserTab) -> Text {
  wait(300ms)
  scale = scale_of(tab)
  var cells = List<Text>()
  for row in 1..=8 {
    for column in 0..=8 {
      is_lit = [(6, 6), (44, 6), (6, 40), (30, 44)].any(((x, y)) => {
        (across, down) = (F64(50 * column + x) * scale, F64(30 + 50 * row + y) * scale)
        color = tab.color_at(css("#wall"), across, down)
        color.r == 255 and 222 <= color.g <= 230 and color.a == 66
      })

      if is_lit { cells.push("{column},{row}") }
    }
  }

  cells.join(" ")
}

test "the wall lights the Bishop's trail and dims the rest, until he's let go" {
  set_time_limit(240s)
  tab = mended_kitchen()
  pour_to_end(tab)
  wait(10s)
  click_cell(tab, 6, 7)
  expect lit_cells(tab) == "2,1 2,2 2,3 3,3 4,3 4,4 5,4 6,4 5,5 5,6 5,7"

  // These are the soup in his cup and in the Wizard's, and then a gutter that's past his ladle.
  expect opacity_at(tab, 284, 323) == 255 and opacity_at(tab, 384, 373) < 128
  expect opacity_at(tab, 375, 294) < 128
  tab.press("escape")
  expect lit_cells(tab) == ""
  expect opacity_at(tab, 384, 373) == 255 and opacity_at(tab, 375, 294) == 255
}

test "a gutter that floods the Queen is lit, until the stairs are mopped" {
  set_time_limit(240s)
  tab = mended_kitchen()
  tab.click("Gutter")
  click_cell(tab, 3, 5)
  tab.click("Flip")
  pour_to_end(tab)
  click_cell(tab, 2, 5)
  expect lit_cells(tab) == "2,1 2,2 1,3 2,3 3,3 4,3 1,4 3,4 1,5 2,5 3,5"
  tab.click("Mop up")
  expect lit_cells(tab) == "" and followed(tab) == ["Following the Queen"]
  expect opacity_at(tab, 375, 294) == 255
}

test "only the routes to the followed guest's bowl are dotted, and only while it's empty" {
  set_time_limit(240s)
  dot = "#b06a28"
  tab = mended_kitchen()
  tab.click("Pour")
  tab.type("Time", "200")

  // These are under the Wizard's cup and under the Duchess's.
  expect color_at(tab, 375, 415) == nothing
  click_cell(tab, 8, 8)
  expect color_at(tab, 375, 415) == dot and color_at(tab, 475, 465) == nothing
  expect lit_cells(tab) == ""
  tab.type("Time", "340")
  expect color_at(tab, 375, 415) != dot and lit_cells(tab).ends_with("7,6 7,7 7,8")
}

test "a followed guest's list keeps up with parts that are moved and removed after the mop" {
  set_time_limit(120s)
  tab = mended_kitchen()
  set_bend(tab, 1, 3, 7)
  pour_to_end(tab)
  tab.click("Follow the Queen")
  tab.click("Mop up")
  drag(tab, (1, 3), (12, 5))
  tab.click("Cup charts")
  expect listed(tab) == "Cup A 8, Ladle K 8, Cup D 8"
  click_cell(tab, 2, 2)
  tab.click("Remove")
  tab.click("Cup charts")
  expect listed(tab) == "Cup A 8, Old part 8, Cup D 8" and followed(tab) == ["Following the Queen"]
}
