part of rhythm

pub proof fn passing_repeats(rhythm: Rhythm, ready: Int, shift: Int) {
  require ready >= 0 and shift >= 0 and shift % rhythm.repeat == 0
  claim rhythm.passed_on(ready + shift) == rhythm.passed_on(ready) + shift
}

pub proof fn periods_give_rhythm(supply: Supply, periods: [Period], rhythm: Rhythm) {
  require supply.has_periods(periods)
  require rhythm.offset == supply.offset and rhythm.repeat == periods.size * supply.length
  require rhythm.runs == periods.filter_map(period => period.run)
  claim rhythm.follows(supply)

  prove every moment in 1..rhythm.repeat { not supply.lines_up(moment) } by {
    no_sooner_line_up(supply, periods, moment)
  }

  prove every reads in rhythm.offset..rhythm.offset + rhythm.repeat {
    every writes in reads..=reads + supply.length {
      if supply.runs(reads, writes) {
        any run in rhythm.runs { run.reads == reads and run.writes == writes }
      }
    }
  } by {
    run_is_listed(supply, periods, reads, writes)
  }
}

// What the rhythm works out is the one moment at which the program passes the data on.
pub proof fn passing_is_exact(supply: Supply, rhythm: Rhythm, ready: Int, written: Int) {
  require rhythm.follows(supply) and ready >= 0
  claim passes_on(supply, ready, written) == (written == rhythm.passed_on(ready))

  next_run_happens(supply, rhythm, ready)
  prove every sooner in ready..rhythm.passed_on(ready) {
    every reads in ready..sooner { not supply.runs(reads, sooner) }
  } by {
    no_run_is_sooner(supply, rhythm, ready, reads, sooner)
  }
}

proof fn next_run_happens(supply: Supply, rhythm: Rhythm, ready: Int) {
  require rhythm.follows(supply) and ready >= 0
  claim any reads in ready..rhythm.passed_on(ready) { supply.runs(reads, rhythm.passed_on(ready)) }

  phase = rhythm.phase_of(ready)
  found = rhythm.runs.find_where(run => run.reads >= phase)
  run = rhythm.runs[found else 0]
  repeats = (ready - rhythm.offset).floor_div(rhythm.repeat) + Int(found is none)
  runs_repeat(supply, rhythm.repeat, repeats, run.reads, run.writes)
}

proof fn no_run_is_sooner(supply: Supply, rhythm: Rhythm, ready: Int, reads: Int, writes: Int) {
  require rhythm.follows(supply) and 0 <= ready <= reads
  claim if supply.runs(reads, writes) { rhythm.passed_on(ready) <= writes }

  if not supply.runs(reads, writes) { return }

  // Moved into the first repeat, this run is one of the rhythm's, and those are in order.
  repeats = (reads - rhythm.offset).floor_div(rhythm.repeat)
  shift = repeats * rhythm.repeat
  runs_repeat(supply, rhythm.repeat, repeats, reads - shift, writes - shift)
}
