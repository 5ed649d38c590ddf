// The verdicts on a plan. Every figure that the page shows comes from here.
import ./arriving {
  follow_in_order, is_always_within, is_too_long, is_worst, limits_are_exact, rhythms_are_exact,
}
import ./clashes { clashes_of, is_among, is_on_two_cores }
import ./delays { Worst, worst_of }
import ./grid { Grid, ProgramId, Span }
import ./periods { Period, Supply, Working, listed_periods_decide, periods_of }
import ./plan { Chain, Plan, Program, is_listed }
import ./rhythm { Rhythm, periods_give_rhythm }
import ./windows { SwitchCost, Window, are_windows_of, windows_of, working_ticks, works_at }

part proofs/review

pub data ProgramReview {
  program: Program,
  working: Working,
  periods: List<Period>,
  rhythm: Rhythm?,
  clashes: List<Span>,
  passes: Bool,
}

// A chain is blocked by a program that never gets its budget, and so never passes anything on.
pub type Delay = no_steps | blocked(by: ProgramId) | too_many_starts | found(Worst)

pub data ChainReview {
  chain: Chain,
  rhythms: List<Rhythm> = [],
  delay: Delay,
  passes: Bool = false,
}

pub data Review { windows: List<Window>, programs: List<ProgramReview>, chains: List<ChainReview> }

pub fn Review.of(plan: Plan) -> Review {
  claim result.is_of(plan)
  claim never panics
  claim terminates

  // Whatever is painted on two cores at once is flagged at that tick, and fails.
  claim every id: ProgramId {
    every tick in 0..plan.grid.cycle {
      if is_on_two_cores(plan.grid, id, tick) {
        any it in result.programs {
          it.program.id == id and is_among(it.clashes, tick) and not it.passes
        }
      }
    }
  }

  programs = plan.programs.map(program => review_program(plan.grid, plan.switch_cost, program))
  chains = List.filled_by(plan.chains.size, index => review_chain(plan, index, programs))
  Review { windows: windows_of(plan.grid, plan.switch_cost), programs, chains }
}

// Every window, program and chain of the plan is there, and each has the right verdict.
pub spec fn Review.is_of(self, plan: Plan) -> Bool {
  are_windows_of(plan.grid, plan.switch_cost, @windows)
    and are_reviews_of(@programs, plan)
    and @chains.size == plan.chains.size
    and every index, it in @chains { it.chain == plan.chains[index] and is_chain_right(it, plan) }
}

spec fn are_reviews_of(programs: [ProgramReview], plan: Plan) -> Bool {
  programs.size == plan.programs.size and every index, it in programs {
    it.program == plan.programs[index] and is_right(it, plan.grid, plan.switch_cost)
  }
}

// The ticks that the paint gives a program, after switching.
pub spec fn supply_of(grid: Grid, cost: SwitchCost, program: Program) -> Supply {
  working = range_list(0, grid.cycle).map(tick => works_at(grid, cost, program.id, tick))
  Supply { working, length: program.period, budget: program.budget, offset: program.offset }
}

// A program passes just if it gets its budget in every period, and is never on two cores at once.
pub spec fn should_pass(grid: Grid, cost: SwitchCost, program: Program) -> Bool {
  supply_of(grid, cost, program).is_always_served()
    and every tick in 0..grid.cycle { not is_on_two_cores(grid, program.id, tick) }
}

pub spec fn is_right(review: ProgramReview, grid: Grid, cost: SwitchCost) -> Bool {
  supply = supply_of(grid, cost, review.program)
  review.working == supply.working
    and supply.has_periods(review.periods)
    and (review.rhythm is none) == supply.is_never_served()
    and if review.rhythm is some(found) { found.follows(supply) }
    and every tick in 0..grid.cycle {
      is_among(review.clashes, tick) == is_on_two_cores(grid, review.program.id, tick)
    }
    and every clash in review.clashes { clash.end() <= grid.cycle }
    and review.passes == should_pass(grid, cost, review.program)
}

pub fn review_program(grid: Grid, cost: SwitchCost, program: Program) -> ProgramReview {
  claim result.program == program and is_right(result, grid, cost)

  working = working_ticks(grid, cost, program.id)
  spec supply = supply_of(grid, cost, program)
  periods = periods_of(working, program.period, program.budget, program.offset)
  proof listed_periods_decide(supply, periods)
  found = Rhythm.of(periods, program.period, program.offset)
  prove if found is some(it) { it.follows(supply) } by {
    if found is some(it) { periods_give_rhythm(supply, periods, it) }
  }

  clashes = clashes_of(grid, program.id)
  prove if clashes.first() is some(clash) { is_on_two_cores(grid, program.id, clash.start) }
  passes = periods.all(period => period.granted >= program.budget) and clashes.is_empty()
  ProgramReview { program, working, periods, rhythm: found, clashes, passes }
}

// The first of the periods that grant the least.
pub fn ProgramReview.leanest(self) -> Period {
  claim @periods.has(result) and every period in @periods { result.granted <= period.granted }

  @periods.min_by(period => period.granted) else panic("there's always a period")
}

pub fn review_for(programs: [ProgramReview], id: ProgramId) -> read ProgramReview {
  claim result.program.id == id and any it in programs { identical(it, result) }

  programs.first_where(it => it.program.id == id) else panic("no program has this id")
}

pub spec fn program_of(plan: Plan, id: ProgramId) -> Program {
  require is_listed(plan.programs, id)
  claim result.id == id and every program in plan.programs {
    if program.id == id { program == result }
  }

  plan.programs[plan.programs.find_where(program => program.id == id) else 0]
}

// The cases of `delay` rule each other out, so a chain that should get a delay does.
pub spec fn is_chain_right(review: ChainReview, plan: Plan) -> Bool {
  (ids, limit) = (review.chain.steps, review.chain.limit)
  if not every id in ids { is_listed(plan.programs, id) } { return false }
  steps = ids.map(id => supply_of(plan.grid, plan.switch_cost, program_of(plan, id)))
  is_blocked = any step in steps { step.is_never_served() }
  is_followed = not steps.is_empty() and not is_blocked and not is_too_long(steps)
  has_right_delay = match review.delay {
    :no_steps => steps.is_empty()
    :blocked(by) => any at, id in ids { id == by and steps[at].is_never_served() }
    :too_many_starts => not steps.is_empty() and not is_blocked and is_too_long(steps)
    :found(worst) =>
      is_followed and is_worst(steps, worst) and follow_in_order(review.rhythms, steps)
  }

  // A delay can't be relied on while one of its programs fails, so the chain then fails too.
  is_sound = every id in ids {
    should_pass(plan.grid, plan.switch_cost, program_of(plan, id))
  }

  has_right_delay and review.passes == (is_followed and is_sound and is_always_within(steps, limit))
}

fn review_chain(plan: Plan, index: Int, programs: [ProgramReview]) -> ChainReview {
  require 0 <= index < plan.chains.size
  proved require are_reviews_of(programs, plan)
  claim result.chain == plan.chains[index] and is_chain_right(result, plan)

  chain = plan.chains[index]
  spec steps = chain.steps.map(id => supply_of(plan.grid, plan.switch_cost, program_of(plan, id)))
  if chain.steps.is_empty() { return ChainReview { chain, delay: :no_steps } }
  var rhythms = List<Rhythm>(), is_sound = true
  for at, id in chain.steps {
    invariant rhythms.size == at
    invariant every done in 0..at {
      rhythms[done].follows(steps[done]) and not steps[done].is_never_served()
    }

    invariant is_sound == every done in 0..at {
      should_pass(plan.grid, plan.switch_cost, program_of(plan, chain.steps[done]))
    }

    prove any it in programs { it.program.id == id }
    step = review_for(programs, id)
    prove step.program == program_of(plan, id) and is_right(step, plan.grid, plan.switch_cost)
    prove steps[at] == supply_of(plan.grid, plan.switch_cost, step.program)
    rhythms.push(step.rhythm else return ChainReview { chain, delay: :blocked(id) })
    is_sound = is_sound and step.passes
  }

  proof rhythms_are_exact(rhythms, steps)
  worst = worst_of(rhythms) else return ChainReview { chain, delay: :too_many_starts }
  proof limits_are_exact(rhythms, steps, worst.delay)
  proof limits_are_exact(rhythms, steps, worst.delay - 1)
  proof limits_are_exact(rhythms, steps, chain.limit)
  prove is_worst(steps, worst)
  prove is_always_within(steps, chain.limit) == (worst.delay <= chain.limit)
  prove not is_too_long(steps)
  ChainReview {
    chain,
    rhythms,
    delay: :found(worst),
    passes: is_sound and worst.delay <= chain.limit,
  }
}
