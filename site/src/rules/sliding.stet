// No tick of the cycle is special: a plan fares the same wherever in it the paint and the periods
// are put. Nothing here runs.
import ./arriving {
  all_line_up, arrives, is_always_within, is_too_long, is_worst, takes, takes_at_most,
}
import ./clashes { is_on_two_cores }
import ./delays { Worst }
import ./grid { Grid }
import ./periods { Supply, Working, ticks_worked }
import ./plan { Plan, Program, is_listed }
import ./review { ChainReview, Delay, Review, is_chain_right, program_of, should_pass, supply_of }
import ./rhythm { passes_on }
import ./windows { SwitchCost, works_at }

part proofs/sliding

// Whether all the paint and all the offsets come `ticks` later, and the rest is the same.
pub spec fn is_slid(before: Plan, after: Plan, ticks: Int) -> Bool {
  is_paint_slid(before.grid, after.grid, ticks)
    and (after.switch_cost, after.chains) == (before.switch_cost, before.chains)
    and after.programs.size == before.programs.size
    and every at, program in before.programs { is_program_slid(program, after.programs[at], ticks) }
}

spec fn is_paint_slid(before: Grid, after: Grid, ticks: Int) -> Bool {
  (after.cycle, after.cores.size) == (before.cycle, before.cores.size)
    and every core in 0..before.cores.size {
      every tick in 0..before.cycle {
        after.cores[core][tick] == before.cores[core][(tick - ticks).floor_mod(before.cycle)]
      }
    }
}

spec fn is_program_slid(before: Program, after: Program, ticks: Int) -> Bool {
  (after.id, after.period, after.budget) == (before.id, before.period, before.budget)
    and after.offset == (before.offset + ticks).floor_mod(before.period)
}

spec fn longest(delay: Delay) -> Int? {
  if delay is :found(worst) { worst.delay } else { none }
}

// `Review.of` gives reviews that meet this `require`.
pub proof fn sliding_changes_no_verdict(
  before: Plan,
  after: Plan,
  ticks: Int,
  was: Review,
  now: Review,
) {
  require is_slid(before, after, ticks) and was.is_of(before) and now.is_of(after)
  claim every at, it in was.programs { now.programs[at].passes == it.passes } by {
    program_slides(
      before.grid,
      after.grid,
      before.switch_cost,
      it.program,
      after.programs[at],
      ticks,
    )
  }

  claim every at, it in was.chains {
    now.chains[at].passes == it.passes and longest(now.chains[at].delay) == longest(it.delay)
  } by {
    chain_slides(before, after, ticks, it, now.chains[at])
  }
}
