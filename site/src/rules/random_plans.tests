// Plans of every size that the page allows. Generated values lean small, and a chain of unrelated
// numbers is nearly always blocked or too long to follow, so these are built from a seed.
import random
import ./grid { Span, max_cores, max_cycle, max_programs }
import ./plan { Chain, Plan, Program, max_steps }

pub fn random_plan(seed: u32) -> Plan {
  var rng = random.new(seed)
  cycle = 1 + rng.below([12, 100, max_cycle][rng.below(3)])
  core_count = 1 + rng.below(max_cores)
  var made = Plan("Random", cycle, core_count)
  made.switch_cost = rng.below(1 + min(50, cycle / [2, 20, 20][rng.below(3)]))

  // Most periods divide a few cycles, and now and then one is any length at all.
  repeat = cycle * (1 + rng.below(6))
  divisors = List.filled_by(1000, index => index + 1).filter(length => repeat % length == 0)
  program_count = 1 + rng.below(max_programs)
  for id in 0..program_count {
    period = if rng.below(12) == 0 {
      1 + rng.below(1000)
    } else {
      divisors[rng.below(divisors.size)]
    }

    budget = 1 + rng.below(period.ceil_div(2 * program_count))
    made.put_program(Program { id, name: "P{id}", period, budget })
  }

  // Each core is painted once around, from anywhere. In most plans a program keeps to one core.
  may_clash = rng.below(3) == 0
  for core in 0..core_count {
    tenants = made.programs.filter(it => may_clash or it.id % core_count == core)
    longest = 2 * made.switch_cost + 1 + rng.below(cycle.ceil_div(4))
    var painted = 0, offset = rng.below(cycle)
    while painted < cycle and not tenants.is_empty() {
      length = min(1 + rng.below(longest), cycle)
      owner = if rng.below(8) == 0 { none } else { some(tenants[rng.below(tenants.size)].id) }
      made.paint(core, Span { start: (offset + painted) % cycle, length }, owner)
      painted += length
    }
  }

  // A chain's programs are drawn from a few, so that a long one isn't nearly sure to fail.
  for number in 0..3 {
    var few = List<Int>(), chain = Chain { name: "C{number}", limit: 1 + rng.below(8 * repeat) }
    for _ in 0..4 { few.push(rng.below(program_count)) }
    for _ in 0..rng.below(max_steps + 1) { chain.steps.push(few[rng.below(4)]) }
    made.add_chain(chain)
  }

  // A third of the plans have no offsets.
  if rng.below(3) > 0 {
    for program in copy made.programs {
      made.put_program(Program { ..program, offset: rng.below(program.period) })
    }
  }

  made
}
