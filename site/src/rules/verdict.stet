// How the supper has gone, for each guest and as a whole.
import ./bowl { Bowl }
import ./pour { Pour }
import ./spoonful { Spoonful }
import ./staircase { Seat, Staircase, guest_count }

pub type Portion = waiting | filling | too_little | too_much | just_right

pub data Service {
  amount: Int,
  portion: Portion,
  is_lifted: Bool,
  // Whether the soup came no later than the previous guest's did.
  is_out_of_turn: Bool,
  on_slippers: Int,
}

pub fn Service.is_perfect(self) -> Bool { @portion == :just_right and not @is_spoiled() }

// Whether something has gone wrong that no more soup could put right.
pub fn Service.is_spoiled(self) -> Bool {
  @portion == :too_little or @portion == :too_much or @is_out_of_turn or @on_slippers > 0
}

pub fn service(pour: Pour, staircase: Staircase, guest: Int) -> Service {
  bowl = pour.bowl(guest)
  Service {
    amount: bowl.level,
    portion: portion(bowl, staircase.serving),
    is_lifted: bowl.is_lifted,
    is_out_of_turn: is_out_of_turn(pour, guest),
    on_slippers: on_slippers(pour, staircase.seats[guest]),
  }
}

pub fn on_slippers(pour: Pour, seat: Seat) -> Int {
  pour.spoonfuls.count(spoonful => floods(spoonful, seat))
}

pub fn floods(spoonful: Spoonful, seat: Seat) -> Bool {
  spoonful.is_spilled() and seat.covers(spoonful.cell)
}

pub fn portion(bowl: Bowl, serving: Int) -> Portion {
  if bowl.level == 0 { return :waiting }
  if bowl.level > serving { return :too_much }
  if not bowl.is_lifted { return :filling }
  if bowl.level < serving { :too_little } else { :just_right }
}

pub fn is_out_of_turn(pour: Pour, guest: Int) -> Bool {
  guest > 0 and came_no_later(pour.bowl(guest), pour.bowl(guest - 1))
}

fn came_no_later(bowl: Bowl, other: Bowl) -> Bool {
  bowl.arrival is some(tick) and other.arrival is some(other_tick) and tick <= other_tick
}

pub fn is_served(pour: Pour, staircase: Staircase) -> Bool {
  claim result == (are_equal(pour, staircase) and are_in_order(pour) and are_dry(pour, staircase))

  for guest in 0..guest_count {
    if not service(pour, staircase, guest).is_perfect() { return false }
  }

  true
}

spec fn are_equal(pour: Pour, staircase: Staircase) -> Bool {
  every guest in 0..9 {
    bowl = pour.bowl(guest)
    bowl.level > 0 and bowl.level == staircase.serving and bowl.is_lifted
  }
}

spec fn are_in_order(pour: Pour) -> Bool {
  every guest in 1..9 {
    (pour.bowl(guest - 1).arrival else 0) < (pour.bowl(guest).arrival else 0)
  }
}

spec fn are_dry(pour: Pour, staircase: Staircase) -> Bool {
  every seat in staircase.seats {
    every spoonful in pour.spoonfuls {
      if spoonful.is_spilled() { spoonful.cell != seat.bowl and spoonful.cell != seat.guest }
    }
  }
}

pub fn soup_in_bowl(pour: Pour, guest: Int) -> List<Spoonful> {
  pour.spoonfuls.filter(spoonful => spoonful.is_in(guest))
}

pub fn soup_on_slippers(pour: Pour, seat: Seat) -> List<Spoonful> {
  pour.spoonfuls.filter(spoonful => floods(spoonful, seat))
}

// The vessel that sent a guest their first spoonful.
pub fn served_by(pour: Pour, guest: Int) -> Int? {
  claim sent_first(result, pour.spoonfuls.filter(spoonful => spoonful.whereabouts == :held(guest)))

  first_sender(soup_in_bowl(pour, guest))
}

// The vessel that sent the first spoonful to land on a guest's slippers.
pub fn flooded_by(pour: Pour, seat: Seat) -> Int? {
  claim sent_first(result, pour.spoonfuls.filter(spoonful => lies_at(spoonful, seat)))

  first_sender(soup_on_slippers(pour, seat))
}

// Soup can overtake soup, so the order in which it left the cauldron only settles a tie.
fn first_sender(landed: [Spoonful]) -> Int? {
  (try landed.min_by(spoonful => spoonful.since)).source
}

spec fn sent_first(sender: Int?, landed: [Spoonful]) -> Bool {
  if landed.is_empty() { return sender is none }
  any first in landed {
    first.source == sender and every other in landed { first.since <= other.since }
  }
}

pub spec fn lies_at(spoonful: Spoonful, seat: Seat) -> Bool {
  spoonful.whereabouts == :spilled and (spoonful.cell == seat.bowl or spoonful.cell == seat.guest)
}
