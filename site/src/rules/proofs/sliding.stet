part of sliding

spec fn rotates(one: Working, other: Working, ticks: Int) -> Bool {
  other.size == one.size
    and every tick in 0..one.size { other[tick] == one[(tick - ticks).floor_mod(one.size)] }
}

// Whether `other` is given and asks for just what `one` is and does, `ticks` later.
spec fn slides(one: Supply, other: Supply, ticks: Int) -> Bool {
  rotates(one.working, other.working, ticks)
    and (other.length, other.budget) == (one.length, one.budget)
    and (other.offset - one.offset - ticks) % one.length == 0
}

spec fn all_slide(ones: [Supply], others: [Supply], ticks: Int) -> Bool {
  others.size == ones.size and every at in 0..ones.size { slides(ones[at], others[at], ticks) }
}

proof fn moment_slides(one: Working, other: Working, ticks: Int, moment: Int) {
  require rotates(one, other, ticks)
  claim other[(moment + ticks).floor_mod(one.size)] == one[moment.floor_mod(one.size)]

  prove ((moment + ticks).floor_mod(one.size) - ticks).floor_mod(one.size)
    == moment.floor_mod(one.size)
}

proof fn sliding_is_undone(one: Supply, other: Supply, ticks: Int) {
  require slides(one, other, ticks)
  claim slides(other, one, -ticks)
}

proof fn work_slides(one: Working, other: Working, ticks: Int, from: Int, to: Int) {
  require rotates(one, other, ticks)
  decreases to - from
  claim ticks_worked(other, from + ticks, to + ticks) == ticks_worked(one, from, to)

  if from < to {
    work_slides(one, other, ticks, from, to - 1)
    moment_slides(one, other, ticks, to - 1)
  }
}

// Each period after the slide grants what one of the first did before it.
proof fn grants_slide(one: Supply, other: Supply, ticks: Int) {
  require slides(one, other, ticks)
  claim if one.is_always_served() { other.is_always_served() }
  claim if one.is_never_served() { other.is_never_served() }

  (cycle, length) = (one.working.size, one.length)
  skipped = (other.offset - one.offset - ticks) / length
  prove every number: Int {
    other.granted_in(number) == one.granted_in((number + skipped).floor_mod(cycle))
  } by {
    start = one.start_of((number + skipped).floor_mod(cycle))
    times = (number + skipped).floor_div(cycle)
    work_slides(one.working, other.working, ticks + times * (cycle * length), start, start + length)
  }
}

proof fn runs_slide(one: Supply, other: Supply, ticks: Int, reads: Int, writes: Int) {
  require slides(one, other, ticks)
  claim other.runs(reads + ticks, writes + ticks) == one.runs(reads, writes)

  start = one.start_of(one.number_at(reads))
  skipped = (other.offset - one.offset - ticks) / one.length
  prove other.number_at(reads + ticks) == one.number_at(reads) - skipped
  work_slides(one.working, other.working, ticks, start, reads)
}

proof fn passing_slides(one: Supply, other: Supply, ticks: Int, ready: Int, written: Int) {
  require slides(one, other, ticks) and passes_on(one, ready, written)
  claim passes_on(other, ready + ticks, written + ticks)

  prove every sooner in ready + ticks..written + ticks {
    every reads in ready + ticks..sooner { not other.runs(reads, sooner) }
  } by {
    runs_slide(one, other, ticks, reads - ticks, sooner - ticks)
  }
}

proof fn arrival_slides(
  ones: [Supply],
  others: [Supply],
  ticks: Int,
  count: Int,
  ready: Int,
  arrived: Int,
) {
  require all_slide(ones, others, ticks) and 0 <= count <= ones.size
  decreases count
  claim if arrives(ones, count, ready, arrived) {
    arrives(others, count, ready + ticks, arrived + ticks)
  }

  if count == 0 { return }
  prove every handed in ready..arrived {
    if arrives(ones, count - 1, ready, handed) and passes_on(ones[count - 1], handed, arrived) {
      arrives(others, count, ready + ticks, arrived + ticks)
    }
  } by {
    arrival_slides(ones, others, ticks, count - 1, ready, handed)
    passing_slides(ones[count - 1], others[count - 1], ticks, handed, arrived)
  }
}

// Each start after the slide has the delay that one in the first repeat had before it.
proof fn limit_slides(ones: [Supply], others: [Supply], ticks: Int, repeat: Int, limit: Int) {
  require all_slide(ones, others, ticks) and all_line_up(ones, repeat)
  require 1 <= repeat <= Int.max_value()
  claim if is_always_within(ones, limit) { is_always_within(others, limit) }

  if not is_always_within(ones, limit) { return }
  prove every start: Int { takes_at_most(others, start, limit) } by {
    (from, times) = ((start - ticks).floor_mod(repeat), (start - ticks).floor_div(repeat))
    shift = ticks + times * repeat

    prove takes_at_most(ones, from, limit)
    prove every delay in 0..=limit {
      if takes(ones, from, delay) { takes(others, start, delay) }
    } by {
      arrival_slides(ones, others, shift, ones.size, from + 1, from + delay)
    }
  }
}

proof fn worst_slides(
  ones: [Supply],
  others: [Supply],
  ticks: Int,
  was: Worst,
  now: Worst,
  limit: Int,
) {
  require all_slide(ones, others, ticks) and is_worst(ones, was) and is_worst(others, now)
  claim now.delay == was.delay
  claim is_always_within(others, limit) == is_always_within(ones, limit)

  prove every at in 0..ones.size { slides(others[at], ones[at], -ticks) }

  // Each one's longest delay is a limit that the other keeps to.
  limit_slides(ones, others, ticks, was.repeat, was.delay)
  limit_slides(others, ones, -ticks, now.repeat, now.delay)
}

proof fn switching_slides(
  before: Grid,
  after: Grid,
  cost: SwitchCost,
  program: Program,
  ticks: Int,
  tick: Int,
) {
  require is_paint_slid(before, after, ticks)
  claim works_at(after, cost, program.id, tick)
    == works_at(before, cost, program.id, (tick - ticks).floor_mod(before.cycle))

  cycle = before.cycle
  prove every core in 0..before.cores.size {
    every back in 0..=cost {
      after.cores[core][(tick - back).floor_mod(cycle)]
        == before.cores[core][((tick - ticks).floor_mod(cycle) - back).floor_mod(cycle)]
    }
  } by {
    prove ((tick - back).floor_mod(cycle) - ticks).floor_mod(cycle)
      == ((tick - ticks).floor_mod(cycle) - back).floor_mod(cycle)
  }
}

proof fn program_slides(
  before: Grid,
  after: Grid,
  cost: SwitchCost,
  was: Program,
  now: Program,
  ticks: Int,
) {
  require is_paint_slid(before, after, ticks) and is_program_slid(was, now, ticks)
  claim slides(supply_of(before, cost, was), supply_of(after, cost, now), ticks)
  claim supply_of(after, cost, now).is_never_served()
    == supply_of(before, cost, was).is_never_served()
  claim should_pass(after, cost, now) == should_pass(before, cost, was)

  (one, other, cycle) = (supply_of(before, cost, was), supply_of(after, cost, now), before.cycle)
  prove every tick in 0..cycle {
    other.working[tick] == one.working[(tick - ticks).floor_mod(cycle)]
  } by {
    switching_slides(before, after, cost, was, ticks, tick)
  }

  sliding_is_undone(one, other, ticks)
  grants_slide(one, other, ticks)
  grants_slide(other, one, -ticks)
  prove every tick in 0..cycle {
    is_on_two_cores(after, was.id, tick)
      == is_on_two_cores(before, was.id, (tick - ticks).floor_mod(cycle))
  }

  prove every tick in 0..cycle {
    is_on_two_cores(before, was.id, tick)
      == is_on_two_cores(after, was.id, (tick + ticks).floor_mod(cycle))
  } by {
    prove ((tick + ticks).floor_mod(cycle) - ticks).floor_mod(cycle) == tick
  }
}

proof fn chain_slides(before: Plan, after: Plan, ticks: Int, was: ChainReview, now: ChainReview) {
  require is_slid(before, after, ticks) and now.chain == was.chain
  require is_chain_right(was, before) and is_chain_right(now, after)
  claim now.passes == was.passes and longest(now.delay) == longest(was.delay)

  (ids, cost) = (was.chain.steps, before.switch_cost)
  ones = ids.map(id => supply_of(before.grid, before.switch_cost, program_of(before, id)))
  others = ids.map(id => supply_of(after.grid, after.switch_cost, program_of(after, id)))

  prove every at, id in ids {
    slides(ones[at], others[at], ticks)
      and others[at].is_never_served() == ones[at].is_never_served()
      and should_pass(after.grid, cost, program_of(after, id))
        == should_pass(before.grid, cost, program_of(before, id))
  } by {
    program_slides(
      before.grid,
      after.grid,
      cost,
      program_of(before, id),
      program_of(after, id),
      ticks,
    )
  }

  prove is_too_long(others) == is_too_long(ones)
  if was.delay is :found(worst) and now.delay is :found(other) {
    worst_slides(ones, others, ticks, worst, other, was.chain.limit)
  }
}
