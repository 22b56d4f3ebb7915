// Returns how many spoonfuls the ladle poured in that time.
fn let_pass(edit ladle: Ladle, ticks: Int) -> Int {
  var poured = 0
  for _ in 0..ticks {
    if ladle.tick() { poured += 1 }
  }

  poured
}

test "a ladle tips once it holds as much as its counterweight" (weight: Weight) {
  var ladle = Ladle(weight)
  for _ in 1..weight { expect ladle.receive() }
  expect let_pass(edit ladle, 50) == 0
  expect ladle.receive()
  expect let_pass(edit ladle, 50) == weight
}

test "a stream holds a ladle down, and a lull lets it swing back" {
  var ladle = Ladle(1)
  expect ladle.receive()
  for _ in 0..5 {
    _ = let_pass(edit ladle, 9)
    expect not ladle.receive()
  }

  _ = let_pass(edit ladle, 10)
  expect ladle.receive()
}
