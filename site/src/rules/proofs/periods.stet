part of periods

pub proof fn listed_periods_decide(supply: Supply, periods: [Period]) {
  require supply.has_periods(periods)
  claim supply.is_always_served() == periods.all(period => period.granted >= supply.budget)
  claim supply.is_never_served() == every period in periods { period.run is none }

  prove every number: Int {
    supply.granted_in(number) == periods[number.floor_mod(periods.size)].granted
  } by {
    periods_repeat(supply, periods, number)
  }
}

// Every other period, however far ahead or behind, grants what one of the listed ones does.
proof fn periods_repeat(supply: Supply, periods: [Period], number: Int) {
  require supply.has_periods(periods)
  claim supply.granted_in(number) == periods[number.floor_mod(periods.size)].granted

  (count, length, cycle) = (periods.size, supply.length, supply.working.size)
  start = supply.start_of(number.floor_mod(count))
  cycles = number.floor_div(count) * ((count * length) / cycle)
  work_repeats(supply.working, start, start + length, cycles)
}

proof fn work_repeats(working: Working, from: Int, to: Int, cycles: Int) {
  decreases to - from
  claim ticks_worked(working, from + cycles * working.size, to + cycles * working.size)
    == ticks_worked(working, from, to)

  if from < to { work_repeats(working, from, to - 1, cycles) }
}

proof fn work_grows(working: Working, from: Int, sooner: Int, later: Int) {
  decreases later - sooner
  claim if sooner <= later {
    ticks_worked(working, from, sooner) <= ticks_worked(working, from, later)
  }

  if sooner < later { work_grows(working, from, sooner, later - 1) }
}

pub proof fn runs_repeat(supply: Supply, repeat: Int, times: Int, reads: Int, writes: Int) {
  require repeat >= 1 and supply.lines_up(repeat)
  claim supply.runs(reads + times * repeat, writes + times * repeat) == supply.runs(reads, writes)

  (working, length, shift) = (supply.working, supply.length, times * repeat)
  start = supply.start_of(supply.number_at(reads))
  (cycles, periods) = (times * (repeat / working.size), times * (repeat / length))
  prove shift == cycles * working.size
  prove shift == periods * length
  prove supply.number_at(reads + shift) == supply.number_at(reads) + periods
  work_repeats(working, start, reads, cycles)
  work_repeats(working, start, reads + 1, cycles)
  work_repeats(working, start, writes, cycles)
}

// A period has no run but the one that's listed for it.
pub proof fn run_is_listed(supply: Supply, periods: [Period], reads: Int, writes: Int) {
  require supply.has_periods(periods) and supply.offset <= reads < supply.start_of(periods.size)
  require supply.runs(reads, writes)
  claim any period in periods {
    period.run is some(run) and run.reads == reads and run.writes == writes
  }

  (working, number) = (supply.working, supply.number_at(reads))
  start = supply.start_of(number)
  if periods[number].run is some(run) {
    work_grows(working, start, reads + 1, run.reads)
    work_grows(working, start, run.reads + 1, reads)
    work_grows(working, start, writes, run.writes - 1)
    work_grows(working, start, run.writes, writes - 1)
  }
}

pub proof fn no_sooner_line_up(supply: Supply, periods: [Period], moment: Int) {
  require supply.has_periods(periods) and 1 <= moment < periods.size * supply.length
  claim not supply.lines_up(moment)

  count = moment / supply.length
  if moment % supply.length == 0 {
    prove not is_multiple(count * supply.length, supply.working.size)
  }
}

pub proof fn run_takes_its_budget(supply: Supply, reads: Int, writes: Int) {
  claim if supply.runs(reads, writes) { writes - reads >= supply.budget }
}
