part of review

// A chain's right delay and verdict are the same before and after a program is removed.
pub proof fn removal_spares_chains(before: Plan, id: ProgramId, review: ChainReview) {
  require before.chains.has(review.chain)
  claim is_chain_right(review, after_removing(before, id)) == is_chain_right(review, before)

  (after, ids) = (after_removing(before, id), review.chain.steps)
  prove every step in ids {
    is_listed(after.programs, step) and program_of(after, step) == program_of(before, step)
  }

  prove every step in ids {
    fares_alike(before.grid, after.grid, before.switch_cost, program_of(before, step))
  } by {
    same_paint_fares_alike(before.grid, after.grid, before.switch_cost, program_of(before, step))
  }

  prove ids.map(step => supply_of(after.grid, after.switch_cost, program_of(after, step)))
    == ids.map(step => supply_of(before.grid, before.switch_cost, program_of(before, step)))
}

spec fn fares_alike(one: Grid, other: Grid, cost: SwitchCost, program: Program) -> Bool {
  supply_of(one, cost, program) == supply_of(other, cost, program)
    and should_pass(one, cost, program) == should_pass(other, cost, program)
}

proof fn same_paint_fares_alike(one: Grid, other: Grid, cost: SwitchCost, program: Program) {
  require one.cycle == other.cycle and one.cores.size == other.cores.size
  require every core in 0..one.cores.size {
    every tick in 0..one.cycle {
      (one.cores[core][tick] == program.id) == (other.cores[core][tick] == program.id)
    }
  }

  claim fares_alike(one, other, cost, program)

  prove every tick in 0..one.cycle {
    works_at(one, cost, program.id, tick) == works_at(other, cost, program.id, tick)
  }
}

spec fn after_removing(plan: Plan, id: ProgramId) -> Plan {
  var after = plan
  after.remove_program(id)
  after
}
