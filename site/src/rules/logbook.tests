import ./bench { late_flood }
import ./castle { supper_count, suppers }

test "plumbing comes back from JSON as it was kept, even a bare wall" {
  supper = suppers[each(0..supper_count)]
  kept = each(supper.solution, Plumbing(supper.solution.staircase))
  var logbook = Logbook()
  expect logbook.plumbing(supper) == supper.as_found()
  logbook.keep(supper, kept)
  expect json.decode<Logbook>(json.encode(logbook)).plumbing(supper) == kept
}

test "a saved part that's in the stone, or isn't in the box, is left out" {
  parts: List<Fitted> = [
    Fitted { cell: Cell(0, 13), part: :cup(6) },
    Fitted { cell: Cell(9, 2), part: :leaky(:left) },
    Fitted { cell: Cell(9, 3), part: :cup(6) },
  ]
  var logbook = Logbook()
  logbook.entries["Kitchen"] = Entry { parts }
  expect logbook.plumbing(suppers[0]).parts.keys() == [Cell(9, 3)]
}

test "each standing comes back from JSON, with the plumbing still as it was found" {
  supper = suppers[7]
  (good, bad) = (Replay(supper.solution), Replay(late_flood()))
  (pours, standing) = each(
    ("", Standing.untried),
    ("bad bad", :botched),
    ("bad good bad", :served),
    ("good bad good", :served_first_time),
  )
  var logbook = Logbook()
  for word in pours.words() {
    logbook.note_pour(supper, if word == "good" { good } else { bad })
  }

  loaded = json.decode<Logbook>(json.encode(logbook))
  expect loaded.standing(supper) == standing and loaded.standing(suppers[6]) == :untried
  expect loaded.plumbing(supper) == supper.as_found()
}
