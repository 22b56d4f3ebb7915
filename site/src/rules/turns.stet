// The order in which the guests have really been served.
import ./pour { Pour }
import ./staircase { guest_count }

// The guests whose first spoonfuls came on one tick.
pub data Turn { key tick: Int, guests: List<Int> }

pub fn so_far(pour: Pour) -> List<Turn> {
  // Each turn is later than the one before, and has just the guests who were first served then.
  claim every index in 1..result.size { result[index - 1].tick < result[index].tick }
  claim every turn in result {
    not turn.guests.is_empty() and every guest: Int {
      turn.guests.has(guest) == (0 <= guest < 9 and pour.bowl(guest).arrival == turn.tick)
    }
  }

  // Everyone who has soup has a turn, and nobody else has.
  claim every guest in 0..9 {
    (any turn in result { turn.guests.has(guest) }) == (pour.bowl(guest).level > 0)
  }

  line = List.filled_by(guest_count, guest => guest)
  var turns = List<Turn>()
  ticks = line.filter_map(guest => pour.bowl(guest).arrival).sorted()
  for at, tick in ticks {
    invariant if at == 0 { turns.is_empty() } else { turns.last()?.tick == ticks[at - 1] }
    invariant every done in ticks[..at] {
      any turn in turns { turn.tick == done }
    }

    if turns.last()?.tick == tick { continue }
    turns.push(Turn { tick, guests: line.filter(guest => pour.bowl(guest).arrival == tick) })
  }

  turns
}

// Guests go by the numbers on their place cards, as in "5 and 6 together".
pub fn Turn.label(self) -> Text {
  numbers = listed(@guests.map(guest => "{guest + 1}"))
  if @guests.size == 1 { numbers } else { "{numbers} together" }
}

pub fn listed(names: [Text]) -> Text {
  last = names.size - 1
  if last == 0 { names[0] } else { "{names[..last].join(", ")} and {names[last]}" }
}
