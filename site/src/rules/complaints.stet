// The words of the verdict on a supper that has gone wrong.
import ./guests
import ./report { Report }
import ./staircase { guest_count }
import ./verdict { Portion }

pub fn happy_guests(report: Report) -> Int {
  List.filled_by(guest_count, guest => report.service(guest)).count(service => service.is_perfect())
}

pub fn first_unhappy(report: Report) -> Int? {
  for guest in 0..guest_count {
    if report.has_complaint(guest) { return guest }
  }

  none
}

// One sentence on the first guest in line who has a complaint, with all that's wrong for them.
pub fn first_complaint(report: Report) -> Text? { complaint(report, try first_unhappy(report)) }

fn complaint(report: Report, guest: Int) -> Text {
  pour = report.pour()
  (service, who) = (report.service(guest), guests.title(guest))
  from = report.from_whom(verdict.served_by(pour, guest), verdict.soup_in_bowl(pour, guest))
  is_flooded = service.on_slippers > 0
  match wrong_amount(service.portion) {
    some(amount) =>
      "The {who} got {amount}{from}{other_complaints(service.is_out_of_turn, is_flooded)}."
    none if service.is_out_of_turn => {
      slippers = if is_flooded { ", and the {who}'s slippers are flooded" } else { "" }
      "The {who}'s soup{from} should come after the {guests.title(guest - 1)}'s{slippers}."
    }
    none => "The {who}'s slippers are flooded."
  }
}

table wrong_amount(portion: Portion) -> Str? {
  :waiting    => "no soup"
  :too_little => "too little"
  :too_much   => "too much"
  else        => none
}

table other_complaints(is_out_of_turn: Bool, is_flooded: Bool) -> Str {
  true  | true  => ", was served out of turn, and has flooded slippers"
  true  | false => ", and was served out of turn"
  false | true  => ", and has flooded slippers"
  false | false => ""
}
