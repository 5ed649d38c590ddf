part of windows

spec fn before(tick: Int, cycle: Int) -> Int {
  if tick == 0 { cycle - 1 } else { tick - 1 }
}

spec fn begins_window(owners: [ProgramId?], tick: Int) -> Bool {
  require 0 <= tick < owners.size

  owners[tick] is not none
    and (owners[tick] != owners[before(tick, owners.size)]
      or (tick == 0 and every owner in owners { owner == owners[0] }))
}

spec fn has_start(windows: [Window], core: Int, tick: Int) -> Bool {
  any window in windows { window.core == core and window.span.start == tick }
}

// The list has just the windows that begin before this tick of this core.
spec fn is_listed_up_to(
  grid: Grid,
  cost: SwitchCost,
  windows: [Window],
  core: Int,
  tick: Int,
) -> Bool {
  are_in_order(windows)
    and every window in windows { is_window(grid, cost, window) }
    and every window in windows {
      window.core < core or (window.core == core and window.span.start < tick)
    }
    and every c in 0..grid.cores.size {
      every t in 0..grid.cycle {
        if (c < core or (c == core and t < tick)) and begins_window(grid.cores[c], t) {
          has_start(windows, c, t)
        }
      }
    }
}

proof fn listing_is_whole(grid: Grid, cost: SwitchCost, windows: [Window]) {
  require is_listed_up_to(grid, cost, windows, grid.cores.size, 0)
  claim are_windows_of(grid, cost, windows)
  claim every program: ProgramId {
    every tick in 0..grid.cycle {
      is_worked(windows, program, tick, grid.cycle) == works_at(grid, cost, program, tick)
    }
  }

  prove every core in 0..grid.cores.size {
    every tick in 0..grid.cycle {
      (grid.cores[core][tick] is not none) == is_held(windows, core, tick, grid.cycle)
    }
  } by {
    paint_is_held(grid, cost, windows, core, tick)
  }

  prove every program: ProgramId {
    every tick in 0..grid.cycle {
      is_worked(windows, program, tick, grid.cycle) == works_at(grid, cost, program, tick)
    }
  } by {
    work_agrees(grid, cost, windows, program, tick)
  }
}

proof fn paint_is_held(grid: Grid, cost: SwitchCost, windows: [Window], core: Int, tick: Int) {
  require is_listed_up_to(grid, cost, windows, grid.cores.size, 0)
  require 0 <= core < grid.cores.size and 0 <= tick < grid.cycle
  claim (grid.cores[core][tick] is not none) == is_held(windows, core, tick, grid.cycle)

  owners = grid.cores[core]
  if owners[tick] is none { return }

  // If there's no other owner, the window that begins at tick 0 holds the whole core.
  if owners.find_where(owner => owner != owners[tick]) is some(other) {
    held_back_to(grid, cost, windows, core, tick, other)
  }
}

// Going back from a painted tick toward `other`, which has another owner, a window has to begin.
proof fn held_back_to(
  grid: Grid,
  cost: SwitchCost,
  windows: [Window],
  core: Int,
  tick: Int,
  other: Int,
) {
  require is_listed_up_to(grid, cost, windows, grid.cores.size, 0)
  require 0 <= core < grid.cores.size and 0 <= tick < grid.cycle and 0 <= other < grid.cycle
  require grid.cores[core][tick] is not none and grid.cores[core][tick] != grid.cores[core][other]
  decreases if other <= tick { tick - other } else { tick + grid.cycle - other }
  claim is_held(windows, core, tick, grid.cycle)

  earlier = before(tick, grid.cycle)
  if grid.cores[core][earlier] == grid.cores[core][tick] {
    held_back_to(grid, cost, windows, core, earlier, other)
  }
}

spec fn is_settled(grid: Grid, cost: SwitchCost, core: Int, program: ProgramId, tick: Int) -> Bool {
  require 0 <= core < grid.cores.size

  every back in 0..=cost {
    grid.cores[core][(tick - back).floor_mod(grid.cycle)] == program
  }
}

pub proof fn work_agrees(
  grid: Grid,
  cost: SwitchCost,
  windows: [Window],
  program: ProgramId,
  tick: Int,
) {
  require are_windows_of(grid, cost, windows) and 0 <= tick < grid.cycle
  claim is_worked(windows, program, tick, grid.cycle) == works_at(grid, cost, program, tick)

  prove every window in windows {
    if window.holds(tick, grid.cycle) {
      window.works_in(tick, grid.cycle) == is_settled(grid, cost, window.core, window.program, tick)
    }
  } by {
    window_settles(grid, cost, window, tick)
  }

  prove every core in 0..grid.cores.size {
    if is_settled(grid, cost, core, program, tick) { is_worked(windows, program, tick, grid.cycle) }
  } by {
    prove grid.cores[core][(tick - 0).floor_mod(grid.cycle)] == program
  }
}

proof fn window_settles(grid: Grid, cost: SwitchCost, window: Window, tick: Int) {
  require is_window(grid, cost, window)
    and 0 <= tick < grid.cycle
    and window.holds(tick, grid.cycle)
  claim window.works_in(tick, grid.cycle)
    == is_settled(grid, cost, window.core, window.program, tick)

  (start, cycle) = (window.span.start, grid.cycle)
  if window.span.length == cycle { return }

  // The window holds just `age` ticks before this one.
  age = if start <= tick { tick - start } else { tick + cycle - start }
  prove (tick - (age + 1)).floor_mod(cycle) == (start - 1).floor_mod(cycle)
}
