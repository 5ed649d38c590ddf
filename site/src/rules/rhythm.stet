// When a program reads and writes, for all time: a list of runs that repeats.
import ./periods {
  Offset, Period, PeriodLength, Run, Supply, no_sooner_line_up, run_is_listed, runs_repeat,
}

part proofs/rhythm

// A period of 1000 ticks, repeated once for each tick of the longest cycle.
pub const max_repeat = 1_000_000

// The runs are those of the `repeat` ticks from the offset, since no run crosses a period's start.
pub type Rhythm {
  pub readonly offset: Offset,
  pub readonly repeat: Int,
  pub readonly runs: List<Run>,
}
  claim @runs.size >= 1 and 1 <= @repeat <= max_repeat
  claim every run in @runs { @offset <= run.reads < run.writes <= @offset + @repeat }
  claim every later in 0..@runs.size {
    every earlier in 0..later { @runs[earlier].writes <= @runs[later].reads }
  }

// Whether these are just the program's runs, from its offset until they first repeat.
pub spec fn Rhythm.follows(self, supply: Supply) -> Bool {
  @offset == supply.offset
    and supply.lines_up(@repeat)
    and every moment in 1..@repeat { not supply.lines_up(moment) }
    and every run in @runs { supply.runs(run.reads, run.writes) }
    and every reads in @offset..@offset + @repeat {
      every writes in reads..=reads + supply.length {
        if supply.runs(reads, writes) {
          any run in @runs { run.reads == reads and run.writes == writes }
        }
      }
    }
}

// Data that's ready at some moment is written by the first run to finish of those that read it.
pub spec fn passes_on(supply: Supply, ready: Int, written: Int) -> Bool {
  any reads in ready..written { supply.runs(reads, written) } and every sooner in ready..written {
    every reads in ready..sooner { not supply.runs(reads, sooner) }
  }
}

// Returns none if the program never completes a run.
pub fn Rhythm.of(periods: [Period], length: PeriodLength, offset: Offset) -> Rhythm? {
  proved require periods.size <= 1000
  proved require every number, period in periods {
    if period.run is some(run) {
      offset + number * length <= run.reads < run.writes <= offset + number * length + length
    }
  }

  claim (result is none) == every period in periods { period.run is none }
  claim if result is some(made) {
    made.offset == offset
      and made.repeat == periods.size * length
      and made.runs == periods.filter_map(period => period.run)
  }

  var runs = List<Run>()
  for number, period in periods {
    invariant runs == periods[..number].filter_map(done => done.run)

    if period.run is some(run) { runs.push(run) }
  }

  if runs.is_empty() { return none }
  Rhythm { offset, repeat: periods.size * length, runs }
}

// The moment among the listed runs that's a whole number of repeats from this one.
spec fn Rhythm.phase_of(self, moment: Int) -> Int {
  @offset + (moment - @offset).floor_mod(@repeat)
}

// When data that's ready at some moment has been passed on. It's taken by the first run that reads
// at or after that moment, which may be in the next repeat.
pub spec fn Rhythm.passed_on(self, ready: Int) -> Int {
  require ready >= 0
  claim ready < result <= ready + 2 * @repeat

  phase = @phase_of(ready)
  match @runs.find_where(run => run.reads >= phase) {
    some(index) => ready - phase + @runs[index].writes
    none => ready - phase + @repeat + @runs[0].writes
  }
}

// Whether this is one of the runs, in whichever repeat.
pub spec fn Rhythm.has_run(self, run: Run) -> Bool {
  any listed in @runs {
    (run.reads - listed.reads) % @repeat == 0
      and run.writes - run.reads == listed.writes - listed.reads
  }
}

pub fn Rhythm.next_run(self, ready: Int) -> Run {
  require ready >= 0
  claim @has_run(result) and result.writes == @passed_on(ready)

  // Data is never read before it's there, and never waits for a whole repeat.
  claim ready <= result.reads < result.writes and result.reads < ready + @repeat

  phase = @offset + (ready - @offset).floor_mod(@repeat)
  missed = @runs.partition_point(run => run.reads < phase)
  is_too_late = missed == @runs.size
  run = @runs[if is_too_late { 0 } else { missed }]
  shift = ready - phase + if is_too_late { @repeat } else { 0 }
  Run { reads: shift + run.reads, writes: shift + run.writes }
}
