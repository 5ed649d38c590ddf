// A window is an unbroken stretch of one program on one core. The cycle repeats, so a window that
// reaches its end and goes on from tick 0 is still one window, and pays for one switch.
import ./grid { Cycle, Grid, ProgramId, Span, Tick, max_cycle }

part proofs/windows

// How many ticks are lost at the start of each window.
pub type SwitchCost = Int where 0 <= it <= 50, "A switch takes 0 to 50 ticks."

pub data Window { core: Int, program: ProgramId, span: Span, switching: Int }

pub fn Window.working(self) -> Int { @span.length - @switching }

// Whether the tick is in the window, once `skipped` ticks at its start are left out.
spec fn Window.has(self, tick: Int, cycle: Cycle, skipped: Int) -> Bool {
  (from, to) = (@span.start + skipped, @span.start + @span.length)
  from <= tick < to or from <= tick + cycle < to
}

pub spec fn Window.holds(self, tick: Int, cycle: Cycle) -> Bool { @has(tick, cycle, 0) }
pub spec fn Window.works_in(self, tick: Int, cycle: Cycle) -> Bool { @has(tick, cycle, @switching) }

spec fn Window.overlaps(self, other: Window, cycle: Cycle) -> Bool {
  @core == other.core and any tick in 0..cycle { @holds(tick, cycle) and other.holds(tick, cycle) }
}

// A whole stretch of paint, which has paid for its switch unless it has the core to itself.
pub spec fn is_window(grid: Grid, cost: SwitchCost, window: Window) -> Bool {
  (start, length, cycle) = (window.span.start, window.span.length, grid.cycle)
  if not (0 <= window.core < grid.cores.size and start < cycle and length <= cycle) { return false }
  owners = grid.cores[window.core]
  every tick in 0..cycle {
    if window.holds(tick, cycle) { owners[tick] == window.program }
  }
    and if length == cycle {
      start == 0 and window.switching == 0
    } else {
      owners[(start - 1).floor_mod(cycle)] != window.program
        and owners[(start + length) % cycle] != window.program
        and window.switching == min(cost, length)
    }
}

spec fn are_in_order(windows: [Window]) -> Bool {
  every later, next in windows {
    every earlier in 0..later {
      windows[earlier].core < next.core
        or (windows[earlier].core == next.core and windows[earlier].span.start < next.span.start)
    }
  }
}

spec fn is_held(windows: [Window], core: Int, tick: Int, cycle: Cycle) -> Bool {
  any window in windows { window.core == core and window.holds(tick, cycle) }
}

// Every window is listed, and none twice.
pub spec fn are_windows_of(grid: Grid, cost: SwitchCost, windows: [Window]) -> Bool {
  every window in windows { is_window(grid, cost, window) }
    and are_in_order(windows)
    and every core in 0..grid.cores.size {
      every tick in 0..grid.cycle {
        (grid.cores[core][tick] is not none) == is_held(windows, core, tick, grid.cycle)
      }
    }
}

pub spec fn is_worked(windows: [Window], program: ProgramId, tick: Int, cycle: Cycle) -> Bool {
  any window in windows { window.program == program and window.works_in(tick, cycle) }
}

// The windows come core by core, in the order in which they start.
pub fn windows_of(grid: Grid, cost: SwitchCost) -> List<Window> {
  claim are_windows_of(grid, cost, result)

  // What the windows have left after switching is just what counts toward the budgets.
  claim every program: ProgramId {
    every tick in 0..grid.cycle {
      is_worked(result, program, tick, grid.cycle) == works_at(grid, cost, program, tick)
    }
  }

  // No core is ever given to two windows at once.
  claim every later, window in result {
    every earlier in 0..later { not window.overlaps(result[earlier], grid.cycle) }
  }

  var found = List<Window>()
  for core, owners in grid.cores {
    // A program that has a core to itself is never switched in.
    is_undivided = owners.all(owner => owner == owners[0])
    for start, owner in owners {
      invariant is_listed_up_to(grid, cost, found, core, start)

      program = owner else continue
      is_switch = owner != owners[(start - 1).floor_mod(grid.cycle)]
      if is_switch or (is_undivided and start == 0) {
        length = stretch_from(owners, start)
        switching = if is_switch { min(cost, length) } else { 0 }
        found.push(Window { core, program, span: Span { start, length }, switching })
      }
    }
  }

  proof listing_is_whole(grid, cost, found)
  found
}

fn stretch_from(owners: [ProgramId?], start: Tick) -> Cycle {
  require start < owners.size <= max_cycle
  claim result <= owners.size
  claim every tick in 0..owners.size {
    if start <= tick < start + result or tick + owners.size < start + result {
      owners[tick] == owners[start]
    }
  }

  claim if result < owners.size { owners[(start + result) % owners.size] != owners[start] }

  for length in 1..owners.size {
    if owners[(start + length) % owners.size] != owners[start] { return length }
  }

  owners.size
}

// A program works in a tick if some core has been its own for that tick and for the `cost` ticks
// before it, which may be in the previous cycle.
pub spec fn works_at(grid: Grid, cost: SwitchCost, program: ProgramId, tick: Int) -> Bool {
  any owners in grid.cores {
    every back in 0..=cost { owners[(tick - back).floor_mod(grid.cycle)] == program }
  }
}

// Says for each tick of the cycle whether the program works in it. Two cores don't count twice.
pub fn working_ticks(grid: Grid, cost: SwitchCost, program: ProgramId) -> List<Bool> {
  claim result.size == grid.cycle
  claim every tick in 0..grid.cycle { result[tick] == works_at(grid, cost, program, tick) }

  List.filled_by(
    grid.cycle,
    tick => grid.cores.any(owners => has_settled(owners, cost, program, tick)),
  )
}

fn has_settled(owners: [ProgramId?], cost: SwitchCost, program: ProgramId, tick: Tick) -> Bool {
  for back in 0..=cost {
    if owners[(tick - back).floor_mod(owners.size)] != program { return false }
  }

  true
}
