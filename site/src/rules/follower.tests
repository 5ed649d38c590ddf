// Follows one change from step to step, a tick at a time, just as README.md words a delay. That's
// easy to trust, but it plays the computer afresh for each start and each step, so it only suits
// small plans. player.tests works another way, and is quick enough for the largest.
//
// The two share no code with each other or with the rules, so that no one slip can be in both.
import ./plan { Plan, Program }

// When the program first writes what was ready at `ready`, or none if it never does.
pub fn first_write(source: Plan, program: Program, ready: Int) -> Int? {
  // Its early start has to cover a period and a switch.
  require program.period + source.switch_cost <= 9

  cycle = source.grid.cycle
  var held_for = List.filled(source.grid.cores.size, 0), progress = 0, has_data = false

  // It starts early, since the first cycle follows another.
  for now in -9..ready + 2 * cycle * program.period {
    for core, owners in source.grid.cores {
      held_for[core] = if owners[now.floor_mod(cycle)] == program.id {
        held_for[core] + 1
      } else {
        0
      }
    }

    if (now - program.offset) % program.period == 0 { progress = 0 }
    if held_for.all(ticks => ticks <= source.switch_cost) { continue }
    if progress == 0 { has_data = now >= ready }
    progress += 1
    if has_data and progress == program.budget { return now + 1 }
  }

  none
}

// The delay of the plan's first chain, for a change in this tick.
pub fn delay_of_one_change(source: Plan, start: Int) -> Int? {
  var ready = start + 1
  for id in source.chains[0].steps { ready = try first_write(source, source.programs[id], ready) }
  ready - start
}
