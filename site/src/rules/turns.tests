import ./bench { kitchen_with, tied_tower }
import ./castle { suppers }
import ./plumbing { Plumbing }
import ./replay { Replay }

fn order(plumbing: Plumbing, tick: Int? = none) -> Text {
  replay = Replay(plumbing)
  so_far(replay.at(tick else replay.last_tick())).map(turn => turn.label()).join("; ")
}

expect Turn { tick: 7, guests: [0, 3, 8] }.label() == "1, 4 and 9 together"

test "the order goes by first spoonfuls, whatever the place cards say" {
  expect order(kitchen_with(1, 3, :cup(7))) == "2; 3; 4; 5; 6; 7; 1; 8; 9"
  expect order(suppers[4].as_found()) == "6; 1; 7; 2; 8; 3; 9; 4; 5"
}

test "guests whose bowls are empty, or empty so far, are left out of the order" {
  expect order(kitchen_with(5, 5, :cup(18))) == "1; 2; 4; 5; 6; 7; 8; 9"
  expect order(suppers[0].solution, tick: 0) == ""
  expect order(suppers[0].solution, tick: 240) == "1; 2; 3"
  expect order(suppers[4].as_found(), tick: 270) == "6; 1; 7; 2; 8"
}

test "guests who tie share a turn" {
  expect order(tied_tower()) == "1; 2; 3; 4; 5 and 6 together; 7; 8; 9"
}
