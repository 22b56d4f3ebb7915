import ../rules/bench { Meddling, bench, meddled }
import ../rules/castle { SupperIndex, supper_count, suppers }

test "a falling spoonful is drawn under the spout, and goes a cell in three ticks" {
  replay = Replay(bench([]))
  expect position(replay, 0, 0.5) is none
  expect position(replay, 0, 1) == Point(125, 40)
  expect position(replay, 0, 5.5) == Point(125, 115)
  expect position(replay, 0, 100) is none
}

fn expect_downhill(plumbing: Plumbing) {
  replay = Replay(plumbing)
  for index in 0..replay.at(replay.last_tick()).spoonfuls.size {
    var depth = 0.0
    for half_ticks in 0..2 * replay.last_tick() {
      point = position(replay, index, F64(half_ticks) / 2.0) else continue
      expect point.y >= depth
      depth = point.y
    }

    expect position(replay, index, F64(replay.last_tick())) is none
  }
}

test "soup is never drawn going up, and none is left in the air at the end" {
  expect_downhill(suppers[each(0..supper_count)].solution)
}

test "in a drawing with any changes, soup is never drawn going up or left in the air" (
  supper: SupperIndex,
  meddling: Meddling,
) {
  set_time_limit(240s)
  expect_downhill(meddled(supper, meddling))
}

test "a ladle swings over as it fills" {
  // The first spoonful reaches row 1 on tick 4.
  replay = Replay(bench([". . 1>"]))
  expect [3.0, 4.0, 5.0].map(time => tilt(replay, 9, time)) == [0.0, 0.5, 1.0]
}

test "the last ladle to swing back isn't left halfway" {
  replay = Replay(suppers[0].solution)
  last_ladle = replay.at(0).vessels.size - 1
  expect tilt(replay, last_ladle, F64(replay.last_tick())) == 0.0
}
