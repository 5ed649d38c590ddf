// Follows a change at a sensor through a chain of programs, and finds its longest delay.
//
// A sensor may change at any instant of a tick. A program that reads as that tick begins has just
// missed it, so the change is ready only from the next tick, but its delay counts from this one.
// That way, rounding to whole ticks never makes a delay look shorter.
import ./periods { Run, is_multiple, repeats_to_align }
import ./rhythm { Rhythm, max_repeat, passing_repeats }

part proofs/delays

// Every start is tried after each stroke of paint, so there has to be a limit on how many there
// are.
pub const max_starts = 20_000

// `repeat` is how many ticks pass before the whole chain is as it was at tick 0.
pub data Worst { start: Int, delay: Int, repeat: Int }

pub spec fn arrival(chain: [Rhythm], steps: Int, ready: Int) -> Int {
  require 0 <= steps <= chain.size and ready >= 0
  decreases steps
  claim ready <= result <= ready + steps * 2 * max_repeat

  if steps == 0 { ready } else { chain[steps - 1].passed_on(arrival(chain, steps - 1, ready)) }
}

pub spec fn delay_at(chain: [Rhythm], start: Int) -> Int {
  require start >= 0

  arrival(chain, chain.size, start + 1) - start
}

// Whether every program of the chain is as it was at tick 0.
pub spec fn repeats_at(chain: [Rhythm], moment: Int) -> Bool {
  every program in chain { is_multiple(moment, program.repeat) }
}

// The run of each program that carries a change made during the tick `start`.
pub fn journey(chain: [Rhythm], start: Int) -> List<Run> {
  require start >= 0
  claim result.size == chain.size
  claim every step, run in result {
    chain[step].has_run(run)
      and run.reads >= arrival(chain, step, start + 1)
      and run.writes == arrival(chain, step + 1, start + 1)
  }

  var runs = List<Run>(), ready = start + 1
  for step, program in chain {
    invariant runs.size == step and ready == arrival(chain, step, start + 1)
    invariant start < ready <= start + 1 + step * 2 * max_repeat

    run = program.next_run(ready)
    ready = run.writes
    runs.push(run)
  }

  runs
}

pub fn delay_from(chain: [Rhythm], start: Int) -> Int {
  require start >= 0
  claim result == delay_at(chain, start)

  (journey(chain, start).last()?.writes else (start + 1)) - start
}

// Of starts that tie, this gives the earliest. It gives none if there are too many to try.
pub fn worst_of(chain: [Rhythm]) -> Worst? {
  claim (result is none) == every moment in 1..=max_starts { not repeats_at(chain, moment) }
  claim if result is some(worst) {
    worst.repeat <= max_starts
      and repeats_at(chain, worst.repeat)
      and every moment in 1..worst.repeat { not repeats_at(chain, moment) }
  }

  claim if result is some(worst) {
    0 <= worst.start < worst.repeat
      and delay_at(chain, worst.start) == worst.delay
      and every start in 0..worst.start { delay_at(chain, start) < worst.delay }
  }

  // No change, in any cycle to come, takes longer than is reported.
  claim if result is some(worst) {
    every start: Int {
      if start >= 0 { delay_at(chain, start) <= worst.delay }
    }
  }

  repeat = try common_repeat(chain)
  var worst = Worst { start: 0, delay: delay_from(chain, 0), repeat }
  for start in 1..repeat {
    invariant every tried in 0..start { delay_at(chain, tried) <= worst.delay }

    delay = delay_from(chain, start)
    if delay > worst.delay { worst = Worst { start, delay, repeat } }
  }

  // Every later start has the delay of one that has been tried.
  prove every start: Int {
    if start >= 0 { delay_at(chain, start) == delay_at(chain, start % repeat) }
  } by {
    delays_repeat(chain, repeat, start)
  }

  worst
}

fn common_repeat(chain: [Rhythm]) -> Int? {
  claim if result is some(repeat) { 1 <= repeat <= max_starts and repeats_at(chain, repeat) }
  claim every moment in 1..=max_starts {
    if repeats_at(chain, moment) { result is some(repeat) and repeat <= moment }
  }

  var repeat = 1
  for program in chain {
    invariant 1 <= repeat <= max_starts

    times = repeats_to_align(repeat, program.repeat)
    prove every moment in 1..=max_starts {
      if repeats_at(chain, moment) { is_multiple(moment, times * repeat) }
    } by {
      least_divides(repeat, program.repeat, times, moment)
    }

    repeat = times * repeat
    if repeat > max_starts { return none }
  }

  repeat
}
