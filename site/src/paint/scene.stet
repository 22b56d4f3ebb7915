// Everything that's drawn in front of the backdrop.
import browser
import ../rules/guests { Guest }
import ../rules/plumbing { Plumbing }
import ../rules/pour { Pour }
import ../rules/verdict
import ./brush { Pen }
import ./cauldron { Heat }
import ./diners
import ./layout

pub fn draw(pen: Pen, plumbing: Plumbing, pour: Pour, seconds: F64) {
  staircase = plumbing.staircase
  pen.clear_rect(0, 0, layout.width, layout.height)
  cauldron.draw(pen, staircase, heat(pour), seconds)
  for index, seat in staircase.seats {
    service = verdict.service(pour, staircase, index)
    diners.draw(pen, Guest.all[index], seat, service, staircase.serving, seconds)
  }
}

fn heat(pour: Pour) -> Heat {
  if pour.now == 0 { :simmering } else if pour.is_boiling { :boiling_over } else { :covered }
}
