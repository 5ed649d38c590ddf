// Paints idle ticks for a program that's short, without moving anything or making a clash. It's
// greedy, so it may miss a way that exists. What it paints is checked like any other paint.
import ./grid { Grid, ProgramId, Span }
import ./plan { Plan, Program }
import ./review { ProgramReview, review_program }

// Painting `span` gives the program `gain` more working ticks, and uses up `cost` idle ones.
data Patch { core: Int, span: Span, gain: Int, cost: Int }

// Returns none unless every period can be given the whole budget.
pub fn topped_up(plan: Plan, program: Program) -> Plan? {
  var patched = plan

  // Each patch makes at least one more tick of the cycle a working one.
  for _ in 0..=plan.grid.cycle {
    review = review_program(patched.grid, patched.switch_cost, program)
    if review.leanest().granted >= program.budget { return patched }
    best = try patches(patched, review).min_by(patch => (-patch.gain, patch.cost))
    patched.paint(best.core, best.span, program.id)
  }

  none
}

// There's a patch for each gap that's in the leanest period.
fn patches(plan: Plan, review: ProgramReview) -> List<Patch> {
  (program, leanest, cycle) = (review.program, review.leanest(), plan.grid.cycle)

  // A period of several cycles gets each new tick several times.
  wanted = (program.budget - leanest.granted).ceil_div(max(1, program.period / cycle))
  period_end = leanest.start + min(program.period, cycle)
  var found = List<Patch>()
  for core in 0..plan.grid.cores.size {
    var from = leanest.start
    for moment in leanest.start..=period_end {
      if moment < period_end and could_gain(plan, review, core, moment) { continue }
      if moment > from {
        found.push(patch_at(plan, core, from, min(wanted, moment - from)))
      }

      from = moment + 1
    }
  }

  found
}

fn patch_at(plan: Plan, core: Int, from: Int, gain: Int) -> Patch {
  cycle = plan.grid.cycle
  start = (from - plan.switch_cost).floor_mod(cycle)
  span = Span { start, length: min(plan.switch_cost + gain, cycle) }
  owners = List.filled_by(span.length, offset => plan.grid.owner(core, (start + offset) % cycle))
  Patch { core, span, gain, cost: owners.count(owner => owner is none) }
}

// Whether this could become a working tick, for which the switch before it needs room too.
fn could_gain(plan: Plan, review: ProgramReview, core: Int, moment: Int) -> Bool {
  for back in 0..=plan.switch_cost {
    tick = (moment - back).floor_mod(plan.grid.cycle)
    if not may_hold(plan.grid, review.program.id, core, tick) { return false }
  }

  not review.working[moment % plan.grid.cycle]
}

fn may_hold(grid: Grid, program: ProgramId, core: Int, tick: Int) -> Bool {
  match grid.owner(core, tick) {
    some(owner) => owner == program
    none => grid.cores.all(owners => owners[tick] != program)
  }
}
