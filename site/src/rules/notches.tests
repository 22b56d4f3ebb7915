import ./bench { Meddling, kitchen_with, meddled, poured, tied_tower }
import ./bowl_charts
import ./castle { SupperIndex, suppers }
import ./plumbing { Plumbing }
import ./report { Report }

// Each notch's tick, with a "!" if it's red.
fn ticks(plumbing: Plumbing, shown: Int? = none) -> Text {
  replay = Replay(plumbing)
  so_far(replay, shown else replay.last_tick())
    .map(notch => "{notch.tick}{if notch.is_unhappy { "!" } else { "" }}")
    .join(" ")
}

expect Notch { tick: 239, guests: [2], is_unhappy: false }.label() == "3 Bishop, 15.9 s"

expect Notch { tick: 30, guests: [0, 3, 8], is_unhappy: true }.label()
  == "1 Queen, 4 Wizard and 9 Nanny, 2.0 s"

test "there's a notch for each first spoonful, and the unhappy guests' are red" {
  expect ticks(suppers[0].solution) == "217 228 239 250 261 272 283 294 305"
  expect ticks(kitchen_with(1, 3, :cup(7))) == "228! 239 250 261 272 283 288! 294 305"
  expect ticks(suppers[0].as_found()) == "93! 126! 148! 217 228 250 261 283 305"
  expect ticks(suppers[8].as_found()) == ""
}

test "guests who tie share a notch, which is red though only one of them is unhappy" {
  tower = tied_tower()
  expect ticks(tower) == "194 217 240 263 275! 296 319 342"
  expect so_far(Replay(tower), 275)[4].label() == "5 Duchess and 6 Knight, 18.3 s"
}

test "a notch isn't red until its guest is unhappy" {
  // The King is out of turn once the Queen has soup, and her seventh spoonful is one too many.
  kitchen = kitchen_with(1, 3, :cup(7))
  expect ticks(kitchen, shown: 287) == "228 239 250 261 272 283"
  expect ticks(kitchen, shown: 293) == "228! 239 250 261 272 283 288"
  expect ticks(kitchen, shown: 294) == "228! 239 250 261 272 283 288! 294"
}

test "a step goes to the nearest notch that's past the time shown, or else to an end" {
  replay = Replay(suppers[0].solution)
  from = [0, 1, 217, 218, 239, 240, 305, 374, 375]
  expect from.map(tick => goal(replay, tick, :previous))
    == [none, 0, 0, 217, 228, 239, 294, 305, 305]
  expect from.map(tick => goal(replay, tick, :next))
    == [217, 217, 228, 228, 250, 250, 375, 375, none]
}

test "the notches agree with the bowl charts, whatever the plumbing" (
  supper: SupperIndex,
  meddling: Meddling,
  moment: u16,
) {
  set_time_limit(120s)
  last_pour = poured(meddled(supper, meddling))
  replay = last_pour.replay
  whole = Report { last_pour, tick: replay.last_tick(), current: last_pour.wall }
  firsts = bowl_charts.in_line(whole).map(chart => chart.levels.find_where(level => level > 0))
  for tick in [Int(moment) % replay.moments.size, replay.last_tick()] {
    charts = bowl_charts.in_line(Report { ..whole, tick })
    var expected = List<Notch>()
    for at in 0..=tick {
      served = List.filled_by(9, guest => guest).filter(guest => firsts[guest] == at)
      is_unhappy = served.any(guest => charts[guest].tone == :bad)
      if not served.is_empty() {
        expected.push(Notch { tick: at, guests: served, is_unhappy })
      }
    }

    expect so_far(replay, tick) == expected
  }
}
