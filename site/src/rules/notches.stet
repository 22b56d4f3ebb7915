// The arrivals, which are the ticks at which bowls get their first spoonfuls. The time slider has a
// notch at each, and "Previous serving" and "Next serving" step between them.
import ./guests
import ./pour { has_soup }
import ./replay { Replay }
import ./timing { in_seconds }
import ./turns
import ./verdict

pub data Notch { key tick: Int, guests: List<Int>, is_unhappy: Bool }

// This goes by the bowl's levels, and not by the tick that it noted.
spec fn is_first_spoonful(replay: Replay, guest: Int, tick: Int) -> Bool {
  0 <= guest < 9
    and 0 < tick < replay.moments.size
    and has_soup(replay.moments[tick], guest)
    and not has_soup(replay.moments[tick - 1], guest)
}

spec fn is_arrival(replay: Replay, tick: Int) -> Bool {
  any guest in 0..9 { is_first_spoonful(replay, guest, tick) }
}

// The notches up to the tick that's shown. Their guests are judged as they are then.
pub fn so_far(replay: Replay, shown: Int) -> List<Notch> {
  // Each arrival so far has one notch, with just the guests whose first spoonfuls came on its tick.
  claim every index in 1..result.size { result[index - 1].tick < result[index].tick }
  claim every tick: Int {
    (any notch in result { notch.tick == tick }) == (tick <= shown and is_arrival(replay, tick))
  }

  claim every notch in result {
    every guest: Int {
      notch.guests.has(guest) == is_first_spoonful(replay, guest, notch.tick)
    }
  }

  // Nothing is given away: each of a notch's guests already has soup.
  claim every notch in result {
    notch.tick <= shown and every guest in notch.guests { has_soup(replay.at(shown), guest) }
  }

  // It's red exactly when one of them is unhappy by then.
  claim every notch in result {
    notch.is_unhappy == any guest in notch.guests {
      verdict.service(replay.at(shown), replay.plumbing.staircase, guest).is_spoiled()
    }
  }

  // By the ending, that's when one of them falls short of a perfect supper.
  claim if shown == replay.last_tick() {
    every notch in result {
      notch.is_unhappy == any guest in notch.guests {
        not verdict.service(replay.at(shown), replay.plumbing.staircase, guest).is_perfect()
      }
    }
  }

  (moment, staircase) = (replay.at(shown), replay.plumbing.staircase)
  served = turns.so_far(moment)

  // These spare the prover a long search.
  prove every turn in served { is_first_spoonful(replay, turn.guests[0], turn.tick) }
  prove every turn in served { is_arrival(replay, turn.tick) }
  served.map(turn => Notch {
    tick: turn.tick,
    guests: turn.guests,
    is_unhappy: turn.guests.any(guest => verdict.service(moment, staircase, guest).is_spoiled()),
  })
}

// Who and when, as in "5 Duchess and 6 Knight, 18.3 s".
pub fn Notch.label(self) -> Text {
  "{turns.listed(@guests.map(guest => guests.place_card(guest)))}, {in_seconds(@tick)}"
}

pub type Step = previous | next

// Where a step from this tick winds to, or none if it's already at that end of the pour. This does
// read the ending, since the next arrival is still to come, and has no notch yet.
pub fn goal(replay: Replay, tick: Int, step: Step) -> Int? {
  spec end = replay.moments.size - 1
  claim (result is none) == (if step == :previous { tick <= 0 } else { tick >= end })

  // It goes the right way, to an arrival or to that end, and passes no arrival.
  claim if result is some(to) {
    match step {
      :previous => to < tick and (to == 0 or is_arrival(replay, to))
      :next => tick < to and (to == end or is_arrival(replay, to))
    }
  }

  claim if result is some(to) {
    every between in min(tick, to) + 1..max(tick, to) { not is_arrival(replay, between) }
  }

  last_tick = replay.last_tick()
  served = turns.so_far(replay.at(last_tick))

  // These spare the prover a long search.
  prove every turn in served { is_first_spoonful(replay, turn.guests[0], turn.tick) }
  prove every turn in served { is_arrival(replay, turn.tick) }
  match step {
    :previous if tick > 0 => served.last_where(turn => turn.tick < tick)?.tick else 0
    :next if tick < last_tick => served.first_where(turn => turn.tick > tick)?.tick else last_tick
    else => none
  }
}
