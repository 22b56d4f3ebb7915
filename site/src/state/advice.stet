// How much help the player has asked for on this staircase.
import ../rules/grid { Cell }
import ../rules/parts { Part }
import ./workshop

pub type Help = nothing | tip | chalk

var asked = Map<Int, Help>()

// The first staircase teaches the game, so it comes already chalked.
pub live help = @asked.get(workshop.supper_index)
  else (if workshop.supper_index == 0 { Help.chalk } else { Help.nothing })

// The parts of the master plumber's drawing that are missing or set differently.
pub live chalk_marks: List<(Cell, Part)> = if @help == :chalk {
  workshop.supper.solution.in_order()
    .filter(((cell, part)) => workshop.plumbing.part_at(cell) != part)
} else {
  []
}

pub fn ask_for(more: Help) { @asked[workshop.supper_index] = more }
