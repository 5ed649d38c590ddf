// A program's periods begin at its offset, and every period before and after, and it has to get its
// budget in each. If the period doesn't divide the cycle, they fall differently in each cycle, so
// they're followed until they fall as they first did. A moment here counts ticks from the start of
// the first cycle. There's no start-up, so the cycles before that one are like any other.

part proofs/periods

pub type PeriodLength = Int where 1 <= it <= 1000, "A period has 1 to 1000 ticks."
pub type Budget = Int where 1 <= it <= 1000, "A budget has 1 to 1000 ticks."
pub type Offset = Int where 0 <= it < 1000, "An offset is 0 to 999 ticks."

// Whether a program works in each tick of the cycle.
pub type Working = List<Bool> where 1 <= it.size <= 1000

// A program runs once in a period. It reads its input as its first working tick begins, and writes
// its output as the tick that completes its budget ends.
pub data Run { reads: Int, writes: Int }

// A period that doesn't grant the whole budget has no run.
pub data Period { start: Int, granted: Int, run: Run? }

pub spec fn ticks_worked(working: Working, from: Int, to: Int) -> Int {
  decreases to - from
  claim result >= 0

  if to <= from { return 0 }
  ticks_worked(working, from, to - 1) + Int(working[(to - 1).floor_mod(working.size)])
}

pub spec fn is_multiple(number: Int, unit: Int) -> Bool { unit >= 1 and number % unit == 0 }

// What a program asks for, and the ticks that it's given.
pub spec data Supply { working: Working, length: PeriodLength, budget: Budget, offset: Offset }

// Period 0 begins at the offset, and those before it have negative numbers.
pub spec fn Supply.start_of(self, number: Int) -> Int { @offset + number * @length }

pub spec fn Supply.number_at(self, moment: Int) -> Int { (moment - @offset).floor_div(@length) }

// Whether the program reads and writes at these two moments of the period that begins at `start`.
pub spec fn Supply.runs_from(self, start: Int, reads: Int, writes: Int) -> Bool {
  start <= reads < writes <= start + @length
    and ticks_worked(@working, start, reads) == 0
    and ticks_worked(@working, start, reads + 1) == 1
    and ticks_worked(@working, start, writes - 1) == @budget - 1
    and ticks_worked(@working, start, writes) == @budget
}

// The same, in whichever period of whichever cycle.
pub spec fn Supply.runs(self, reads: Int, writes: Int) -> Bool {
  @runs_from(@start_of(@number_at(reads)), reads, writes)
}

pub spec fn Supply.granted_in(self, number: Int) -> Int {
  ticks_worked(@working, @start_of(number), @start_of(number) + @length)
}

pub spec fn Supply.is_always_served(self) -> Bool {
  every number: Int { @granted_in(number) >= @budget }
}

pub spec fn Supply.is_never_served(self) -> Bool {
  every number: Int { @granted_in(number) < @budget }
}

// Whether the periods and the cycle are both, at this moment, just where they were at tick 0.
pub spec fn Supply.lines_up(self, moment: Int) -> Bool {
  moment % @length == 0 and moment % @working.size == 0
}

// Whether these are the periods from the offset on, until they first repeat.
pub spec fn Supply.has_periods(self, periods: [Period]) -> Bool {
  1 <= periods.size <= @working.size
    and (periods.size * @length) % @working.size == 0
    and every number in 1..periods.size { not is_multiple(number * @length, @working.size) }
    and every number, period in periods {
      period.start == @start_of(number)
        and period.granted == @granted_in(number)
        and (period.run is none) == (period.granted < @budget)
        and if period.run is some(run) { @runs_from(period.start, run.reads, run.writes) }
    }
}

pub fn periods_of(
  working: Working,
  length: PeriodLength,
  budget: Budget,
  offset: Offset,
) -> List<Period> {
  claim Supply { working, length, budget, offset }.has_periods(result)

  count = repeats_to_align(length, working.size)
  List.filled_by(count, number => measure(working, offset + number * length, length, budget))
}

// The fewest times that `length` has to be repeated to make a multiple of `other`.
pub fn repeats_to_align(length: Int, other: Int) -> Int {
  require length >= 1 and other >= 1
  claim 1 <= result <= other and (result * length) % other == 0
  claim every count in 1..result { not is_multiple(count * length, other) }

  for count in 1..other {
    if (count * length) % other == 0 { return count }
  }

  other
}

fn measure(working: Working, start: Int, length: PeriodLength, budget: Budget) -> Period {
  require start >= 0
  claim result.start == start and result.granted == ticks_worked(working, start, start + length)
  claim (result.run is none) == (result.granted < budget)
  claim if result.run is some(run) {
    Supply { working, length, budget, offset: 0 }.runs_from(start, run.reads, run.writes)
  }

  var granted = 0, reads = start, writes = start
  for moment in start..start + length {
    invariant granted == ticks_worked(working, start, moment)
    invariant if granted >= 1 {
      start <= reads < moment
        and ticks_worked(working, start, reads) == 0
        and ticks_worked(working, start, reads + 1) == 1
    }

    if not working[moment % working.size] { continue }
    granted += 1
    if granted == 1 { reads = moment }
    if granted == budget { writes = moment + 1 }
  }

  Period { start, granted, run: if granted >= budget { Run { reads, writes } } else { none } }
}
