import ./bench { ending }
import ./pour { record }
import ./verdict

expect suppers.size == supper_count

// The logbook knows a supper by its name.
expect Set.of(suppers.map(supper => supper.name)).size == supper_count

fn is_served(plumbing: Plumbing) -> Bool { verdict.is_served(ending(plumbing), plumbing.staircase) }

test "every supper can be served from its box of parts, but not as it's found" {
  supper = suppers[each(0..supper_count)]
  expect is_served(supper.solution)
  expect not is_served(supper.as_found())
}

fn wrong_parts(supper: Supper) -> Int {
  found = supper.as_found()
  supper.solution.parts.count((cell, part) => found.part_at(cell) != part)
}

test "the stories count the missing and wrong parts correctly" {
  expect wrong_parts(suppers[0]) == 3 and suppers[0].as_found().spare(:cup) == 3
  expect suppers[1].as_found().spare(:ladle) == 3
  expect wrong_parts(suppers[2]) == 4
}

test "the lid goes on as the last bowl gets its first spoonful" {
  moments = record(suppers[0].solution)
  lid = moments.first_where(moment => not moment.is_boiling) else panic("the lid never went on")
  expect lid.bowl(8).arrival == lid.now
  expect moments.last()?.spoonfuls.size == lid.spoonfuls.size
}

test "the Library's four chalked parts want 14, 8, 2 and 8" {
  library = suppers[2]
  numbers = library.cells_to_chalk(library.as_found())
    .map(cell => (cell, library.wanted_setting(cell) else 0))
  expect numbers == [(Cell(7, 1), 14), (Cell(3, 5), 8), (Cell(13, 5), 2), (Cell(14, 7), 8)]
}
