// A whole pour, worked out in advance so that it can be played, paused and wound back.
import ./plumbing { Plumbing }
import ./pour { Pour, has_settled, has_soup, has_true_arrivals }
import ./verdict

pub type Replay {
  pub readonly plumbing: Plumbing,
  pub readonly moments: List<Pour>,
  // For each guest, how much soup was on their slippers at each tick.
  pub readonly on_slippers: List<List<Int>>,
}
  claim is_whole(@moments)

// Once there's any soup, a replay goes on until the last drop has landed.
spec fn is_whole(moments: [Pour]) -> Bool {
  moments.last() is some(ending)
    and (ending.spoonfuls.is_empty() or has_settled(ending))
    and has_true_arrivals(ending, moments)
}

pub fn Replay.new(plumbing: Plumbing) -> Replay {
  claim result.moments.last() is some(ending) and has_settled(ending)
  claim result.plumbing == plumbing and identical(result.moments, pour.record(plumbing))

  replay_of(plumbing, pour.record(plumbing))
}

// The stairs before any soup has come.
pub fn Replay.dry(plumbing: Plumbing) -> Replay { replay_of(plumbing, [Pour(plumbing)]) }

fn replay_of(plumbing: Plumbing, take moments: List<Pour>) -> Replay {
  proved require is_whole(moments)

  seats = plumbing.staircase.seats
  on_slippers = seats.map(seat => moments.map(moment => verdict.on_slippers(moment, seat)))
  Replay { plumbing, moments, on_slippers }
}

pub fn Replay.last_tick(self) -> Int { @moments.size - 1 }

// Nothing changes before the first tick or after the last.
pub fn Replay.at(self, tick: Int) -> read Pour { @moments[tick.clamp(0, @last_tick())] }

// Only the ending counts, since a supper can be perfect while a flood is still on its way.
pub fn Replay.is_served(self) -> Bool {
  spec ending = @moments[@moments.size - 1]
  claim result == (has_settled(ending) and verdict.is_served(ending, @plumbing.staircase))

  // At a served supper, nobody ever had soup unless the guest before had some a tick earlier.
  claim if result {
    every guest in 1..9 {
      every tick in 1..@moments.size {
        if has_soup(@moments[tick], guest) { has_soup(@moments[tick - 1], guest - 1) }
      }
    }
  }

  verdict.is_served(@at(@last_tick()), @plumbing.staircase)
}
