// Plays the computer a tick at a time. The rules and follower.tests both follow one change from run
// to run, and could share a mistake in that idea. Here each program hands on the newest sensor
// reading that it has seen, which finds every start's delay in one pass, even in the largest plan.
//
// It shares no code with either of them, and mustn't.
import ./plan { Plan, Program }

// Whether the program works in each tick. It starts early, since the first cycle follows another.
fn played_work(source: Plan, program: Program) -> List<Bool> {
  cycle = source.grid.cycle
  var works = List.filled(cycle, false)
  for owners in source.grid.cores {
    var held_for = 0
    for now in -Int(source.switch_cost)..cycle {
      held_for = if owners[now.floor_mod(cycle)] == program.id { held_for + 1 } else { 0 }
      if now >= 0 and held_for > source.switch_cost { works[now] = true }
    }
  }

  works
}

// The working ticks in each period from the offset, until one ends whole cycles after that.
pub fn played_grants(source: Plan, program: Program) -> List<Int> {
  works = played_work(source, program)
  var grants = List<Int>(), granted = 0, now = 0
  loop {
    if works[(program.offset + now) % works.size] { granted += 1 }
    now += 1
    if now % program.period != 0 { continue }
    grants.push(granted)
    granted = 0
    if now % works.size == 0 { return grants }
  }
}

pub fn played_pass(source: Plan, program: Program) -> Bool {
  for tick in 0..source.grid.cycle {
    if source.grid.cores.count(owners => owners[tick] == program.id) > 1 { return false }
  }

  played_grants(source, program).all(granted => granted >= program.budget)
}

// `held` and `written` are the latest tick whose change the step has read, and has passed on.
data Stage {
  program: Program,
  works: List<Bool>,
  progress: Int = 0,
  held: Int = -1,
  written: Int = -1,
}

// The delay from each of the first `count` starts. Every step has to get its budget at some time.
pub fn played_delays(source: Plan, steps: [Program], count: Int) -> List<Int> {
  var stages = steps.map(program => Stage { program, works: played_work(source, program) })

  // It starts early, since tick 0 may be in the middle of a period.
  var delays = List<Int>(), now = -(steps.map(program => Int(program.period)).max() else 0)
  while delays.size < count {
    // The last step goes first, so that none reads what's only written as this tick ends.
    for step in reverse 0..stages.size {
      input = if step == 0 { now - 1 } else { stages[step - 1].written }
      edit stage = stages[step]
      if (now - stage.program.offset) % stage.program.period == 0 { stage.progress = 0 }
      if not stage.works[now.floor_mod(source.grid.cycle)] { continue }
      if stage.progress == 0 { stage.held = input }
      stage.progress += 1
      if stage.progress == stage.program.budget { stage.written = stage.held }
    }

    now += 1
    while delays.size <= stages[stages.size - 1].written { delays.push(now - delays.size) }
  }

  delays
}
