import ./bench { bench }
import ./castle { suppers }

fn all_cues(replay: Replay) -> List<Cue> {
  List.filled_by(replay.moments.size, tick => tick).flat_map(tick => at(replay, tick))
}

test "a perfect supper plays the nine guests' notes in order" {
  notes = all_cues(Replay(suppers[4].solution)).filter(cue => cue is :soup_arrives(_))
  expect notes == List.filled_by(9, guest => Cue.soup_arrives(guest))
}

test "a tipping ladle, a first spoonful, a flood and the lid each sound once" {
  heard = all_cues(Replay(bench([". . 3>", ". . >"])))
  expect heard == [:ladle_tips, :soup_arrives(0), :slippers_flood, :lid_goes_on]
}
