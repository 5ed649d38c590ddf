// Paints idle ticks for a program that's short, without moving anything or making a clash. It's
// greedy, so it may miss a way that exists. What it paints is checked like any other paint.
import ./clashes { is_on_two_cores }
import ./grid { Grid, ProgramId, Span }
import ./plan { Plan, Program }
import ./review { ProgramReview, review_program, supply_of }

// Painting `span` gives the program `gain` more working ticks, and uses up `cost` idle ones.
data Patch { core: Int, span: Span, gain: Int, cost: Int }

// Whether only idle ticks have been painted, for this program, and none of them makes a clash.
spec fn only_fills(before: Grid, after: Grid, program: ProgramId) -> Bool {
  after.cycle == before.cycle
    and after.cores.size == before.cores.size
    and every tick in 0..before.cycle {
      is_on_two_cores(after, program, tick) == is_on_two_cores(before, program, tick)
        and every core in 0..before.cores.size {
          (was, now) = (before.cores[core][tick], after.cores[core][tick])
          now == was or (was is none and now == program)
        }
    }
}

spec fn Patch.fits(self, grid: Grid, program: ProgramId) -> Bool {
  every tick in 0..grid.cycle {
    if @span.covers(tick, grid.cycle) { may_hold(grid, program, @core, tick) }
  }
}

// Returns none unless every period can be given the whole budget.
pub fn topped_up(plan: Plan, program: Program) -> Plan? {
  claim if result is some(after) {
    supply_of(after.grid, plan.switch_cost, program).is_always_served()
      and only_fills(plan.grid, after.grid, program.id)
      and (after.programs, after.chains, after.switch_cost)
        == (plan.programs, plan.chains, plan.switch_cost)
      and (after.title, after.tick_length) == (plan.title, plan.tick_length)
  }

  var patched = plan

  // Each patch makes at least one more tick of the cycle a working one.
  for _ in 0..=plan.grid.cycle {
    // No patch so far has moved any paint or made a clash.
    invariant only_fills(plan.grid, patched.grid, program.id)

    review = review_program(patched.grid, patched.switch_cost, program)
    if review.leanest().granted >= program.budget { return patched }
    best = try patches(patched, review).min_by(patch => (-patch.gain, patch.cost))
    prove best.fits(patched.grid, program.id)
    patched.paint(best.core, best.span, program.id)
  }

  none
}

// There's a patch for each gap that's in the leanest period.
fn patches(plan: Plan, review: ProgramReview) -> List<Patch> {
  claim every patch in result { patch.fits(plan.grid, review.program.id) }

  (program, leanest, cycle) = (review.program, review.leanest(), plan.grid.cycle)

  // A period of several cycles gets each new tick several times.
  wanted = (program.budget - leanest.granted).ceil_div(max(1, program.period / cycle))
  period_end = leanest.start + min(program.period, cycle)
  var found = List<Patch>()
  for core in 0..plan.grid.cores.size {
    invariant every patch in found { patch.fits(plan.grid, program.id) }

    var from = leanest.start
    for moment in leanest.start..=period_end {
      invariant if from < moment {
        has_room(plan.grid, program.id, core, from - plan.switch_cost, moment)
      }

      if moment < period_end and could_gain(plan, review, core, moment) { continue }
      if moment > from {
        patch = patch_at(plan, core, from, min(wanted, moment - from))
        prove every tick in 0..cycle {
          if patch.span.covers(tick, cycle) { may_hold(plan.grid, program.id, core, tick) }
        } by {
          spec first = from - plan.switch_cost
          spec at = first + (tick - patch.span.start).floor_mod(cycle)
          prove first <= at < moment and at.floor_mod(cycle) == tick
        }

        found.push(patch)
      }

      from = moment + 1
    }
  }

  found
}

fn patch_at(plan: Plan, core: Int, from: Int, gain: Int) -> Patch {
  cycle = plan.grid.cycle
  start = (from - plan.switch_cost).floor_mod(cycle)
  span = Span { start, length: min(plan.switch_cost + gain, cycle) }
  owners = List.filled_by(span.length, offset => plan.grid.owner(core, (start + offset) % cycle))
  Patch { core, span, gain, cost: owners.count(owner => owner is none) }
}

// Whether this could become a working tick, for which the switch before it needs room too.
fn could_gain(plan: Plan, review: ProgramReview, core: Int, moment: Int) -> Bool {
  claim if result {
    has_room(plan.grid, review.program.id, core, moment - plan.switch_cost, moment + 1)
  }

  for back in 0..=plan.switch_cost {
    tick = (moment - back).floor_mod(plan.grid.cycle)
    if not may_hold(plan.grid, review.program.id, core, tick) { return false }
  }

  not review.working[moment % plan.grid.cycle]
}

fn may_hold(grid: Grid, program: ProgramId, core: Int, tick: Int) -> Bool {
  match grid.owner(core, tick) {
    some(owner) => owner == program
    none => grid.cores.all(owners => owners[tick] != program)
  }
}

spec fn may_hold_at(grid: Grid, program: ProgramId, core: Int, moment: Int) -> Bool {
  may_hold(grid, program, core, moment.floor_mod(grid.cycle))
}

spec fn has_room(grid: Grid, program: ProgramId, core: Int, from: Int, to: Int) -> Bool {
  every moment in from..to { may_hold_at(grid, program, core, moment) }
}
