fn let_pass(edit bowl: Bowl, ticks: Int) {
  for _ in 0..ticks { bowl.tick() }
}

test "a guest waits for soup, and lifts the bowl at the first lull after it" {
  var bowl = Bowl()
  let_pass(edit bowl, 100)
  expect bowl.receive(100)
  let_pass(edit bowl, 9)
  expect bowl.receive(109)
  let_pass(edit bowl, 10)
  expect not bowl.receive(119)
  expect bowl.level == 2 and bowl.arrival == 100
}

test "a bowl overflows after ten spoonfuls" {
  var bowl = Bowl()
  for now in 0..10 { expect bowl.receive(now) }
  expect not bowl.receive(10)
}
