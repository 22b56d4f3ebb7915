// How much help the player has asked for on this staircase.
import ../rules/grid { Cell }
import ./playback
import ./progress
import ./workshop

pub type Help = nothing | tip | chalk

var asked = Map<Int, Help>()

// The first staircase teaches the game, so it comes already chalked.
pub live help = @asked.get(workshop.supper_index)
  else (if workshop.supper_index == 0 { Help.chalk } else { Help.nothing })

pub live chalked_cells: List<Cell> = if @help == :chalk {
  workshop.supper.cells_to_chalk(workshop.plumbing)
} else {
  []
}

pub fn ask_for_tip() { @asked[workshop.supper_index] = :tip }

// Chalk only shows on dry stairs.
pub fn ask_for_chalk() {
  @asked[workshop.supper_index] = :chalk
  playback.mop_up()
}

pub fn call_plumber() {
  workshop.change_to(workshop.supper.solution, :rebuild)
  progress.give_up_chance()
}
