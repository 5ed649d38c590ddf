import ./grid { Grid }
import ./random_plans { random_plan }

// Walks outward from the cell, for as long as the owner stays the same.
fn ticks_around(drawn: Grid, cell: Cell) -> Set<Int> {
  owners = drawn.cores[cell.core]
  var ticks = Set<Int>()
  for way in [-1, 1] {
    for distance in 0..drawn.cycle {
      tick = (cell.tick + way * distance).floor_mod(drawn.cycle)
      if owners[tick] is none or owners[tick] != owners[cell.tick] { break }
      ticks.add(tick)
    }
  }

  ticks
}

fn cell_in(drawn: Grid, pick: (u8, u16)) -> Cell {
  Cell { core: Int(pick.0) % drawn.cores.size, tick: Int(pick.1) % drawn.cycle }
}

test "a move slides the whole window, and changes no other tick" (
  seed: u32,
  one: (u8, u16),
  other: (u8, u16),
) {
  set_time_limit(120s)
  before = random_plan(seed)
  (from, to) = (cell_in(before.grid, one), cell_in(before.grid, other))
  lifted = ticks_around(before.grid, from)
  var expected = copy before.grid.cores, after = copy before
  for tick in lifted { expected[from.core][tick] = none }
  for tick in lifted {
    landing = (tick + to.tick - from.tick).floor_mod(before.grid.cycle)
    expected[to.core][landing] = before.grid.cores[from.core][tick]
  }

  Stroke { tool: :mover, from, to }.apply(edit after)
  expect after.grid.cores == expected
}
