// Everything that's drawn in front of the backdrop.
import browser
import ../rules/grid { Cell }
import ../rules/guests { Guest }
import ../rules/plumbing { Plumbing }
import ../rules/pour { Pour }
import ../rules/replay { Replay }
import ../rules/trail { Trail }
import ../rules/verdict
import ./brush { Pen, at }
import ./cauldron { Heat }
import ./diners
import ./fittings
import ./flow
import ./layout
import ./motion

// Draws all but the tags. `time` is how far the pour has got, and `seconds` moves the fire, the
// steam and the guests. Parts that are off the trail are dimmed.
pub fn draw(pen: Pen, replay: Replay, time: F64, seconds: F64, trail: Trail? = none) {
  plumbing = replay.plumbing
  pour = replay.at(motion.tick_at(time))
  staircase = plumbing.staircase
  cauldron.draw(pen, staircase, heat(pour), seconds)
  flow.draw_puddles(pen, pour)
  for index, seat in staircase.seats {
    service = verdict.service(pour, staircase, index)
    diners.draw(pen, Guest.all[index], seat, service, staircase.serving, seconds)
  }

  draw_gutters(pen, plumbing, trail)
  flow.draw_streams(pen, replay, time)
  draw_vessels(pen, replay, time, trail)
}

fn draw_part(pen: Pen, cell: Cell, trail: Trail?, paint: fn()) {
  at(pen, layout.origin(cell), () => {
    if trail?.shows(cell) == false { pen.global_alpha = 0.25 }
    paint()
  })
}

fn draw_gutters(pen: Pen, plumbing: Plumbing, trail: Trail?) {
  for cell, part in plumbing.parts {
    if part.slope() is none { continue }
    draw_part(pen, cell, trail, () => fittings.draw_empty(pen, plumbing, cell, part))
  }
}

fn draw_vessels(pen: Pen, replay: Replay, time: F64, trail: Trail?) {
  pour = replay.at(motion.tick_at(time))
  for index, cell in pour.vessel_cells {
    tilt = motion.tilt(replay, index, time)
    draw_part(pen, cell, trail, () => {
      match (pour.vessels[index], replay.plumbing.part_at(cell)) {
        (:cup(cup), _) => fittings.draw_cup(pen, cup)
        (:ladle(ladle), some(:ladle(_, side))) => fittings.draw_ladle(pen, ladle, side, tilt)
        else => return
      }
    })
  }
}

pub fn draw_tags(pen: Pen, plumbing: Plumbing) {
  for cell, letter in plumbing.letters() {
    part = plumbing.part_at(cell) else continue
    setting = part.setting() else continue
    at(pen, layout.tag_center(plumbing, cell), () => fittings.draw_tag(pen, letter, setting))
  }
}

fn heat(pour: Pour) -> Heat {
  if pour.now == 0 { :simmering } else if pour.is_boiling { :boiling_over } else { :covered }
}
