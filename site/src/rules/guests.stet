// The guests, in the order that they're served.

pub table Guest | title: Str {
  queen         | "Queen"
  king          | "King"
  bishop        | "Bishop"
  wizard        | "Wizard"
  duchess       | "Duchess"
  knight        | "Knight"
  minstrel      | "Minstrel"
  jester        | "Jester"
  nanny         | "Nanny"
}

pub fn title(guest: Int) -> Str { Guest.all[guest].title }

pub fn place_card(guest: Int) -> Text { "{guest + 1} {title(guest)}" }
