// The outcome of a pour, and its charts.
import test_tabs { BrowserTab, css, wait }
import ./player {
  click_cell, mend_kitchen, mended_kitchen, open_game, order, pour_to_end, set_bend, tied_tower,
}

with test_tabs

test "there are no charts before the first pour" {
  tab = open_game()
  tab.click("Cup charts")
  expect tab.is_visible("Pour the soup, and the levels will be charted here.")
}

// README.md gives this as its example.
test "three cups serve the first supper" {
  tab = mended_kitchen()
  tab.click("Pour")
  expect not tab.is_visible("Supper is served!")
  tab.click("Skip to end")
  expect tab.texts(css(".clock")) == ["25.0 s"]
  expect tab.texts(css(".outcome > *")) == [
    "Supper is served!",
    "Nine equal servings, in order, and not a damp slipper.",
    "★ Your first pour here was perfect.",
    "On to the Scullery Stairs",
  ]
  expect tab.texts(css(".chart small"))[..2] == ["Sent 4 × 18, holds 4", "Sent 6, holds 2"]
  expect tab.texts(css(".account"))[0] == "Reached 76 = sent 72 + let past 0 + holds 4"
  expect tab.texts(css(".account"))[10] == "Reached 72 = sent 8 + let past 64 + holds 0"

  // The lid goes on after 76 spoonfuls, and none of them is lost.
  expect tab.texts(css(".ledger")) == ["76 boiled over = 76 in vessels + 0 on the way + 0 spilled"]
}

test "the bowls' charts show whose slippers were flooded" {
  tab = open_game()
  pour_to_end(tab)
  expect tab.texts(css(".outcome > *")) == [
    "6 of 9 guests happy",
    "The Bishop got too little from Ladle J, was served out of turn, and has flooded slippers.",
    "Follow the Bishop",
  ]
  tab.click("Bowl charts")
  expect tab.texts(css(".bad-tone b")) == ["3 Bishop", "6 Knight", "8 Jester"]

  // He keeps the first of four scoops. It leaves Ladle J on tick 84, and has three cells to go.
  expect tab.texts(css(".bad-tone small"))[0]
    == "2 of 6 at 6.2 s, out of turn, 6 on slippers from Ladle J"

  // The chart spans 376 ticks in 240 units, and 6 spoonfuls in 20.
  bishop = "li:nth-child(3)"
  expect tab.attribute(css("{bishop} .level"), "d") == "M0 24 H59.4 V20.7 H60 V17.3 H240 V24 Z"
  expect (tab.attribute(css("{bishop} .spill"), "d") else "").ends_with("V4 H240 V24 Z")
}

test "the cup that emptied early is named, and its chart leads to its bend" {
  set_time_limit(120s)
  tab = mended_kitchen()
  set_bend(tab, 5, 5, 4)
  pour_to_end(tab)
  expect tab.texts(css(".bad-tone b")) == ["Cup D"]
  expect tab.texts(css(".bad-tone small")) == ["Emptied early for the Bishop. Sent 2 × 4"]
  tab.click(css(".bad-tone b", text: "Cup D"))
  slider = tab.bounding_box("Bend")
  tab.type("Bend", "6")
  expect tab.bounding_box("Bend") == slider and tab.is_visible("Last pour: 8 of 9 guests happy")
  expect tab.is_visible("Last pour")
  pour_to_end(tab)
  expect tab.is_visible("Supper is served!")
}

test "a gutter that takes a ladle's place doesn't take its chart" {
  tab = open_game()
  pour_to_end(tab)
  click_cell(tab, 6, 4)
  expect tab.has_text(css(".inspector"), "Emptied early for the Bishop.")
  expect tab.texts(css(".account")) == ["Reached 56 = sent 8 + let past 48 + holds 0"]
  tab.click("Remove")
  tab.click("Gutter")
  click_cell(tab, 6, 4)
  expect tab.texts(css("h3")) == ["Gutter"] and tab.count(css(".inspector .chart")) == 0
}

test "winding a pour back takes its charts back" {
  tab = open_game()
  pour_to_end(tab)
  tab.type("Time", "30")
  expect tab.texts(css(".chart small"))[..2] == ["Holds 7, and hasn't emptied", "Dry"]
  expect tab.texts(css(".account"))[0] == "Reached 7 = sent 0 + let past 0 + holds 7"
  expect tab.count(css(".outcome")) == 0
}

test "a flood rescales a bowl's chart, and its serving line with it" {
  tab = open_game()
  tab.click("7. Gallery Stairs")
  pour_to_end(tab)
  expect tab.is_visible("No cups or ladles were fitted.")
  tab.click("Bowl charts")

  // The Queen stands under the spout. Her serving of 6 is a twentieth of what lands on her.
  expect tab.texts(css(".chart small"))[0] == "No soup, 120 on slippers"
  expect tab.attribute(css("li:first-child .dashed"), "d") == "M0 23 H240"
}

test "the Tower's order and marks are those of the time shown" {
  tab = open_game()
  tab.click("5. Tower Stairs")
  pour_to_end(tab)
  expect tab.texts(css(".bad-tone b")) == ["Cup B", "Cup J"]
  tab.click("Bowl charts")
  expect order(tab) == "6; 1; 7; 2; 8; 3; 9; 4; 5"
  tab.type("Time", "0")
  expect order(tab) == "" and tab.is_visible("Nobody has any soup.")
  tab.type("Time", "270")
  expect order(tab) == "6; 1; 7; 2; 8"
  tab.click("Cup charts")
  expect tab.count(css(".bad-tone")) == 0
}

test "guests who tie are shown together in the order served" {
  set_time_limit(120s)
  tab = tied_tower()
  pour_to_end(tab)
  expect tab.texts(css(".bad-tone b")) == ["Cup B", "Cup J"]
  tab.click("Bowl charts")
  expect order(tab) == "1; 2; 3; 4; 5 and 6 together; 7; 8; 9"
}

fn center(tab: BrowserTab, selector: Str, index: Int) -> F64 {
  box = tab.bounding_boxes(css(selector))[index]
  box.x + box.width / 2.0
}

test "each list has a scale in seconds, and every chart has a line at the time shown" {
  tab = open_game()
  tab.click("Pour")
  tab.click(each("Cup charts", "Bowl charts"))
  expect tab.texts(css(".scale span")) == ["0 s", "5 s", "10 s", "15 s", "20 s", "25 s"]
  expect tab.count(css(".now")) == tab.count(css(".chart"))
  for (tick, label) in [(75, 1), (300, 4)] {
    tab.type("Time", "{tick}")
    expect (center(tab, ".now", 8) - center(tab, ".scale span", label)).abs() < 1.0
  }
}

// The Jester's cup is left out.
fn nearly_mend_kitchen(tab: BrowserTab) {
  click_cell(tab, 5, 5)
  click_cell(tab, 11, 8)
}

test "the verdict gives all that's wrong for the Jester" {
  tab = open_game()
  nearly_mend_kitchen(tab)
  pour_to_end(tab)
  expect tab.texts(css(".outcome > *")) == [
    "8 of 9 guests happy",
    "The Jester got too little from Ladle Q, was served out of turn, and has flooded slippers.",
    "Follow the Jester",
  ]
}

fn shows_first_mark(tab: BrowserTab) -> Bool {
  (list, chart) = (tab.bounding_box(css(".sheet")), tab.bounding_boxes(css(".bad-tone"))[0])
  scale = tab.bounding_box(css(".scale"))
  list.y <= scale.y
    and scale.y + scale.height <= chart.y
    and chart.y + chart.height <= list.y + list.height
}

test "the first marked chart comes into view when the pour ends, though it's only late" {
  tab = open_game()
  tab.resize(1280, 800)
  mend_kitchen(tab)

  // With larger scoops, the Jester has a whole serving before the Minstrel has any.
  click_cell(tab, 16, 9)
  tab.type("Counterweight", "3")
  pour_to_end(tab)
  expect tab.texts(css(".bad-tone b")) == ["Cup H", "Cup I"] and shows_first_mark(tab)
  expect tab.texts(css(".bad-tone small"))[0] == "Late for the Minstrel. Sent 2 × 6"
  expect tab.bounding_boxes(css(".chart"))[0].y < tab.bounding_box(css(".sheet")).y
}

test "each list of charts shows its first marked chart in any window, and the page stays where it was" {
  set_time_limit(240s)
  (width, height) = each((1280, 800), (1100, 520), (390, 800))
  (open_at_end, opened_later) =
    each(("Cup charts", "Cup charts"), ("Bowl charts", "Bowl charts"), ("Plumb", "Cup charts"))
  tab = open_game()
  nearly_mend_kitchen(tab)
  tab.resize(width, height)
  tab.click("Pour")
  tab.type("Time", "360")
  tab.click(open_at_end)
  tab.click("Go on")
  title = tab.bounding_box(css("h1"))
  wait(3s)
  expect tab.is_visible("8 of 9 guests happy") and tab.bounding_box(css("h1")) == title
  if opened_later != open_at_end { tab.click(opened_later) }
  expect shows_first_mark(tab)
}

test "a list that's scrolled past its first mark comes back to it, and can then be scrolled away" {
  tab = open_game()
  tab.click("3. Library Stairs")
  tab.click("Pour")
  tab.scroll_by(css(".sheet"), 0, 2000)
  tab.click("Skip to end")
  expect tab.count(css(".bad-tone")) > 1 and shows_first_mark(tab)
  tab.scroll_by(css(".sheet"), 0, 2000)
  wait(1s)
  expect not shows_first_mark(tab)
}

test "the tools aren't left scrolled to where the marked chart was" {
  tab = open_game()
  tab.resize(1100, 520)
  nearly_mend_kitchen(tab)
  pour_to_end(tab)
  tab.click("Mop up")
  expect tab.bounding_box(css(".sheet > p:first-child")).y >= tab.bounding_box(css(".sheet")).y
}
