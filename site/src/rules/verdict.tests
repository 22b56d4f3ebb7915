import ./bench { Meddling, bench, ending, meddled }
import ./castle { SupperIndex }
import ./replay { Replay }

const stairs = bench([]).staircase

fn first_guest(wall: [Str]) -> Service { service(ending(bench(wall)), stairs, 0) }

test "a portion is judged against the staircase's serving, which here is 4" {
  expect first_guest([]).portion == :waiting
  expect first_guest([". . 3>"]).portion == :too_little
  expect first_guest([". . 4>"]).is_perfect()
  expect first_guest([". . 5>"]).portion == :too_much
}

test "one happy guest isn't a supper" { expect not is_served(ending(bench([". . 4>"])), stairs) }

test "second helpings land on the slippers, and are traced to their cup" {
  pour = ending(bench([". . U4", ". . >"]))
  served = service(pour, stairs, 0)
  expect served.portion == :just_right and served.on_slippers == 116 and not served.is_perfect()
  expect flooded_by(pour, stairs.seats[0]) == 9
}

test "soup on a guest's head ends up on their slippers" {
  expect first_guest([". . > >"]).on_slippers == 120
}

test "a guest who is served before the previous one is out of turn" {
  pour = ending(bench([". . 4>", ". . . > >", ". . 4>"]))
  expect service(pour, stairs, 0).is_perfect()
  expect service(pour, stairs, 1).is_out_of_turn
}

test "a tie is out of turn" {
  var first = Bowl(), second = Bowl()
  expect first.receive(7) and second.receive(7)
  expect came_no_later(second, first)
}

test "of two parts that feed a bowl, the one whose soup lands first is named" {
  (wall, sender): (Str, Int?) = each(
    (". . 1>\n.\n. . 1>", some(9)),
    // The top ladle's soup goes the long way, and lands on tick 23. The bottom one's lands on 22.
    (". . 1>\n. . U1 >\n. . 1>\n. . . . <", some(11)),
    // A second cup delays that by a tick, and the tie goes to the soup that left the cauldron
    // first.
    (". . 1>\n. . U1 >\n. . U1\n. . 1> . <", some(9)),
    // The scoop is overtaken by soup that has been in no vessel.
    (". . 1>\n. . . > > >\n. . >\n. . . . < < <", none),
  )
  expect served_by(ending(bench(wall.lines())), 0) == sender
}

test "of two parts that flood a guest, the one whose soup lands first is named" {
  expect flooded_by(ending(bench([". . 1>", ".", ". . 1>", ". . . >"])), stairs.seats[0]) == 9

  // The top ladle's soup goes the long way, and lands on tick 32. The bottom one's lands on 24.
  overtaken = ending(bench([". . 1>", ". . . > > >", ". . 1>", ". . . > . < <"]))
  expect flooded_by(overtaken, stairs.seats[0]) == 10
  expect flooded_by(overtaken, stairs.seats[1]) is none
}

test "the part that's named when soup first lands is still named at the end" (
  supper: SupperIndex,
  meddling: Meddling,
) {
  set_time_limit(120s)
  replay = Replay(meddled(supper, meddling))
  last = replay.at(replay.last_tick())
  for guest, seat in replay.plumbing.staircase.seats {
    if replay.moments.first_where(moment => moment.bowl(guest).level > 0) is some(first) {
      expect served_by(last, guest) == served_by(first, guest)
    }

    if replay.on_slippers[guest].find_where(amount => amount > 0) is some(tick) {
      expect flooded_by(last, seat) == flooded_by(replay.at(tick), seat)
    }
  }
}
