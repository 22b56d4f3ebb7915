// What a cup or a ladle can be marked for. Each mark is judged from one moment of the pour.
import ./plumbing { Plumbing }
import ./pour { Pour, has_settled }
import ./routes
import ./staircase { guest_count }
import ./verdict { served_by }

pub table Mark  | title: Str {
  early         | "Emptied early"
  too_much      | "Sent too much"
  late          | "Late"
  never_emptied | "Never emptied"
}

// Returns the first guest in line for whom this vessel has earned the mark.
pub fn victim(pour: Pour, plumbing: Plumbing, vessel: Int, mark: Mark) -> Int? {
  claim if result is some(guest) { 0 <= guest < 9 and fits(pour, plumbing, vessel, mark, guest) }

  claim every guest in 0..(result else 9) { not fits(pour, plumbing, vessel, mark, guest) }

  // No part is marked at a supper that's served.
  claim if verdict.is_served(pour, plumbing.staircase) { result is none }

  staircase = plumbing.staircase
  match mark {
    :early => first_guest(guest => {
      came_early(pour, staircase.serving, guest) and served_by(pour, guest) == vessel
    })
    :too_much => first_guest(guest => {
      pour.bowl(guest).level > staircase.serving and served_by(pour, guest) == vessel
    })
    :late => first_guest(guest => {
      is_overtaken(pour, staircase.serving, guest) and served_by(pour, guest) == vessel
    })
    :never_emptied => if is_stuck(pour, vessel) {
      first_guest(guest => pour.bowl(guest).level == 0 and leads_to(pour, plumbing, vessel, guest))
    } else {
      none
    }
  }
}

fn first_guest(is_wanted: fn(Int) -> Bool) -> Int? {
  for guest in 0..guest_count {
    if is_wanted(guest) { return guest }
  }

  none
}

fn came_early(pour: Pour, serving: Int, guest: Int) -> Bool {
  verdict.portion(pour.bowl(guest), serving) == :too_little or verdict.is_out_of_turn(pour, guest)
}

// If the next guest has less than a serving, their soup was early, and this one's wasn't late.
fn is_overtaken(pour: Pour, serving: Int, guest: Int) -> Bool {
  next = guest + 1
  next < guest_count and verdict.is_out_of_turn(pour, next) and pour.bowl(next).level >= serving
}

fn is_stuck(pour: Pour, vessel: Int) -> Bool {
  pour.vessels[vessel].level() > 0 and pour.accounts[vessel].sent == 0 and pour.is_over()
}

fn leads_to(pour: Pour, plumbing: Plumbing, vessel: Int, guest: Int) -> Bool {
  routes.to_bowl(plumbing, guest).any(hop => hop.0 == pour.vessel_cells[vessel])
}

spec fn fits(pour: Pour, plumbing: Plumbing, vessel: Int, mark: Mark, guest: Int) -> Bool {
  bowl = pour.bowl(guest)
  match mark {
    :early => served_by(pour, guest) == vessel
      and bowl.arrival is some(tick)
      and ((bowl.is_lifted and bowl.level < plumbing.staircase.serving)
        or (guest > 0 and pour.bowl(guest - 1).arrival is some(previous) and tick <= previous))
    :too_much => served_by(pour, guest) == vessel and bowl.level > plumbing.staircase.serving
    :late => served_by(pour, guest) == vessel
      and guest < 8
      and bowl.arrival is some(tick)
      and pour.bowl(guest + 1).arrival is some(next)
      and next <= tick
      and pour.bowl(guest + 1).level >= plumbing.staircase.serving
    :never_emptied => has_settled(pour)
      and pour.vessels[vessel].level() > 0
      and pour.accounts[vessel].sent == 0
      and bowl.level == 0
      and leads_to(pour, plumbing, vessel, guest)
  }
}
