fn filled(bend: Bend, spoonfuls: Int) -> Cup {
  var cup = Cup(bend)
  for _ in 0..spoonfuls { _ = cup.receive() }
  cup
}

fn drain(edit cup: Cup) -> Int {
  var drained = 0
  while cup.tick() { drained += 1 }
  drained
}

test "a cup holds soup below its bend, and drains completely once it gets there" (bend: Bend) {
  var cup = filled(bend, bend - 1)
  expect drain(edit cup) == 0
  expect cup.receive()
  expect drain(edit cup) == bend
  expect cup.level == 0
}

test "soup that arrives while the siphon runs goes out in the same surge" {
  var cup = filled(4, 4)
  for _ in 0..3 { expect cup.tick() }
  expect cup.receive()
  expect drain(edit cup) == 2
}

test "an emptied cup has to fill to its bend again" {
  var cup = filled(3, 3)
  expect drain(edit cup) == 3
  expect cup.receive()
  expect drain(edit cup) == 0
}

test "a brim-full cup takes no more" {
  var cup = filled(18, 20)
  expect not cup.receive()
  expect drain(edit cup) == 20
}
