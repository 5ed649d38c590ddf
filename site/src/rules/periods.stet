// A program's periods follow one another from tick 0, and it has to get its budget in each. If the
// period doesn't divide the cycle, they fall differently in each cycle, so they're followed until
// they line up with it again. A moment here counts ticks from the start of the first cycle.

pub type PeriodLength = Int where 1 <= it <= 1000, "A period has 1 to 1000 ticks."
pub type Budget = Int where 1 <= it <= 1000, "A budget has 1 to 1000 ticks."

// Whether a program works in each tick of the cycle.
pub type Working = List<Bool> where 1 <= it.size <= 1000

// A program runs once in a period. It reads its input as its first working tick begins, and writes
// its output as the tick that completes its budget ends.
pub data Run { reads: Int, writes: Int }

// A period that doesn't grant the whole budget has no run.
pub data Period { start: Int, granted: Int, run: Run? }

pub spec fn ticks_worked(working: Working, from: Int, to: Int) -> Int {
  decreases to - from
  claim result >= 0

  if to <= from { return 0 }
  ticks_worked(working, from, to - 1) + Int(working[(to - 1).floor_mod(working.size)])
}

// The periods up to the first moment at which they repeat.
pub fn periods_of(working: Working, length: PeriodLength, budget: Budget) -> List<Period> {
  claim 1 <= result.size <= working.size and (result.size * length) % working.size == 0
  claim every number, period in result {
    period.start == number * length
      and period.granted == ticks_worked(working, number * length, number * length + length)
      and (period.run is none) == (period.granted < budget)
      and if period.run is some(run) {
        period.start <= run.reads < run.writes <= period.start + length
      }
  }

  count = repeats_to_align(length, working.size)
  List.filled_by(count, number => measure(working, number * length, length, budget))
}

// The fewest times that `length` has to be repeated to make a multiple of `other`.
pub fn repeats_to_align(length: Int, other: Int) -> Int {
  require length >= 1 and other >= 1
  claim 1 <= result <= other and (result * length) % other == 0

  for count in 1..other {
    if (count * length) % other == 0 { return count }
  }

  other
}

fn measure(working: Working, start: Int, length: PeriodLength, budget: Budget) -> Period {
  require start >= 0
  claim result.start == start and result.granted == ticks_worked(working, start, start + length)
  claim (result.run is none) == (result.granted < budget)
  claim if result.run is some(run) {
    start <= run.reads < run.writes <= start + length
      and ticks_worked(working, start, run.reads) == 0
      and ticks_worked(working, start, run.reads + 1) == 1
      and ticks_worked(working, start, run.writes - 1) == budget - 1
      and ticks_worked(working, start, run.writes) == budget
  }

  var granted = 0, reads = start, writes = start
  for moment in start..start + length {
    invariant granted == ticks_worked(working, start, moment)
    invariant if granted >= 1 {
      start <= reads < moment
        and ticks_worked(working, start, reads) == 0
        and ticks_worked(working, start, reads + 1) == 1
    }

    if not working[moment % working.size] { continue }
    granted += 1
    if granted == 1 { reads = moment }
    if granted == budget { writes = moment + 1 }
  }

  Period { start, granted, run: if granted >= budget { Run { reads, writes } } else { none } }
}

// Every later period, however far ahead, grants what one of the first `count` does.
pub proof fn periods_repeat(working: Working, length: PeriodLength, count: Int, number: Int) {
  require count >= 1 and (count * length) % working.size == 0 and number >= 0
  claim ticks_worked(working, number * length, number * length + length)
    == ticks_worked(working, (number % count) * length, (number % count) * length + length)

  start = (number % count) * length
  cycles = (number / count) * ((count * length) / working.size)
  prove number * length == start + cycles * working.size
  work_repeats(working, start, start + length, cycles)
}

proof fn work_repeats(working: Working, from: Int, to: Int, cycles: Int) {
  decreases to - from
  claim ticks_worked(working, from + cycles * working.size, to + cycles * working.size)
    == ticks_worked(working, from, to)

  if from < to { work_repeats(working, from, to - 1, cycles) }
}
