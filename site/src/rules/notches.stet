// The ticks at which bowls get their first spoonfuls, to notch on the time slider and step between.
import ./guests
import ./replay { Replay }
import ./timing { in_seconds }
import ./turns
import ./verdict

pub data Notch { key tick: Int, guests: List<Int>, is_unhappy: Bool }

// The notches of the whole pour. Their guests are judged as they are at `judged_at`.
pub fn along(replay: Replay, judged_at: Int) -> List<Notch> {
  (moment, staircase) = (replay.at(judged_at), replay.plumbing.staircase)
  turns.so_far(replay.at(replay.last_tick())).map(turn => Notch {
    tick: turn.tick,
    guests: turn.guests,
    is_unhappy: turn.guests.any(guest => verdict.service(moment, staircase, guest).is_spoiled()),
  })
}

// Who and when, as in "5 Duchess and 6 Knight, 18.3 s".
pub fn Notch.label(self) -> Text {
  "{turns.listed(@guests.map(guest => guests.place_card(guest)))}, {in_seconds(@tick)}"
}

pub type Step = previous | next

// Where a step from this tick winds to, or none if it's already at that end of the pour.
pub fn goal(replay: Replay, tick: Int, step: Step) -> Int? {
  last_tick = replay.last_tick()
  served = turns.so_far(replay.at(last_tick))
  match step {
    :previous if tick > 0 => served.last_where(turn => turn.tick < tick)?.tick else 0
    :next if tick < last_tick => served.first_where(turn => turn.tick > tick)?.tick else last_tick
    else => none
  }
}
