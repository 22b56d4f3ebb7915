import ./bench { late_flood }
import ./castle { suppers }

test "a supper that's perfect for a moment isn't served, if a flood is still to come" {
  replay = Replay(late_flood())
  expect verdict.is_served(replay.at(158), replay.plumbing.staircase)
  expect replay.on_slippers[8][158] == 0 and replay.on_slippers[8].last() == 14
  expect not replay.is_served()
}

test "sound plumbing serves nobody until it's poured" {
  expect Replay(suppers[7].solution).is_served()
  expect not Replay.dry(suppers[7].solution).is_served()
}
