// A window is an unbroken stretch of one program on one core. The cycle repeats, so a window that
// reaches its end and goes on from tick 0 is still one window, and pays for one switch.
import ./grid { Cycle, Grid, ProgramId, Span, Tick }

// How many ticks are lost at the start of each window.
pub type SwitchCost = Int where 0 <= it <= 50, "A switch takes 0 to 50 ticks."

pub data Window { core: Int, program: ProgramId, span: Span, switching: Int }

pub fn Window.working(self) -> Int { @span.length - @switching }

// The windows come core by core, in the order in which they start.
pub fn windows_of(grid: Grid, cost: SwitchCost) -> List<Window> {
  var found = List<Window>()
  for core, owners in grid.cores {
    // A program that has a core to itself is never switched in.
    is_undivided = owners.all(owner => owner == owners[0])
    for start, owner in owners {
      program = owner else continue
      is_switch = owner != owners[(start - 1).floor_mod(grid.cycle)]
      if is_switch or (is_undivided and start == 0) {
        length = stretch_from(owners, start)
        switching = if is_switch { min(cost, length) } else { 0 }
        found.push(Window { core, program, span: Span { start, length }, switching })
      }
    }
  }

  found
}

fn stretch_from(owners: [ProgramId?], start: Tick) -> Cycle {
  for length in 1..owners.size {
    if owners[(start + length) % owners.size] != owners[start] { return length }
  }

  owners.size
}

// A program works in a tick if some core has been its own for that tick and for the `cost` ticks
// before it, which may be in the previous cycle.
pub spec fn works_at(grid: Grid, cost: SwitchCost, program: ProgramId, tick: Int) -> Bool {
  any owners in grid.cores {
    every back in 0..=cost { owners[(tick - back).floor_mod(grid.cycle)] == program }
  }
}

// Says for each tick of the cycle whether the program works in it. Two cores don't count twice.
pub fn working_ticks(grid: Grid, cost: SwitchCost, program: ProgramId) -> List<Bool> {
  claim result.size == grid.cycle
  claim every tick in 0..grid.cycle { result[tick] == works_at(grid, cost, program, tick) }

  List.filled_by(
    grid.cycle,
    tick => grid.cores.any(owners => has_settled(owners, cost, program, tick)),
  )
}

fn has_settled(owners: [ProgramId?], cost: SwitchCost, program: ProgramId, tick: Tick) -> Bool {
  for back in 0..=cost {
    if owners[(tick - back).floor_mod(owners.size)] != program { return false }
  }

  true
}
