// The verdicts on a plan. Every figure that the page shows comes from here.
import ./clashes { clashes_of, is_among, is_on_two_cores }
import ./delays { Worst, delay_at, worst_of }
import ./grid { Grid, ProgramId, Span }
import ./periods { Period, Supply, Working, listed_periods_decide, periods_of }
import ./plan { Chain, Plan, Program }
import ./rhythm { Rhythm, periods_give_rhythm }
import ./windows { SwitchCost, Window, windows_of, working_ticks, works_at }

pub data ProgramReview {
  program: Program,
  working: Working,
  periods: List<Period>,
  rhythm: Rhythm?,
  clashes: List<Span>,
  passes: Bool,
}

// A chain is blocked by a program that never gets its budget, and so never passes anything on.
pub type Delay = no_steps | blocked(by: ProgramId) | too_many_starts | found(Worst)

pub data ChainReview {
  chain: Chain,
  rhythms: List<Rhythm> = [],
  delay: Delay,
  passes: Bool = false,
}

pub data Review { windows: List<Window>, programs: List<ProgramReview>, chains: List<ChainReview> }

pub fn Review.of(plan: Plan) -> Review {
  claim result.programs.size == plan.programs.size
  claim every index, it in result.programs {
    it.program == plan.programs[index] and is_right(it, plan.grid, plan.switch_cost)
  }

  // Whatever is painted on two cores at once is flagged at that tick, and fails.
  claim every id: ProgramId {
    every tick in 0..plan.grid.cycle {
      if is_on_two_cores(plan.grid, id, tick) {
        any it in result.programs {
          it.program.id == id and is_among(it.clashes, tick) and not it.passes
        }
      }
    }
  }

  programs = plan.programs.map(program => review_program(plan.grid, plan.switch_cost, program))
  chains = plan.chains.map(chain => review_chain(chain, programs))
  Review { windows: windows_of(plan.grid, plan.switch_cost), programs, chains }
}

// The ticks that the paint gives a program, after switching.
pub spec fn supply_of(grid: Grid, cost: SwitchCost, program: Program) -> Supply {
  working = range_list(0, grid.cycle).map(tick => works_at(grid, cost, program.id, tick))
  Supply { working, length: program.period, budget: program.budget }
}

// A program passes just if it gets its budget in every period, and is never on two cores at once.
pub spec fn should_pass(grid: Grid, cost: SwitchCost, program: Program) -> Bool {
  supply_of(grid, cost, program).is_always_served()
    and every tick in 0..grid.cycle { not is_on_two_cores(grid, program.id, tick) }
}

pub spec fn is_right(review: ProgramReview, grid: Grid, cost: SwitchCost) -> Bool {
  supply = supply_of(grid, cost, review.program)
  review.working == supply.working
    and supply.has_periods(review.periods)
    and (review.rhythm is none) == supply.is_never_served()
    and if review.rhythm is some(found) { found.follows(supply) }
    and every tick in 0..grid.cycle {
      is_among(review.clashes, tick) == is_on_two_cores(grid, review.program.id, tick)
    }
    and review.passes == should_pass(grid, cost, review.program)
}

pub fn review_program(grid: Grid, cost: SwitchCost, program: Program) -> ProgramReview {
  claim result.program == program and is_right(result, grid, cost)

  working = working_ticks(grid, cost, program.id)
  spec supply = supply_of(grid, cost, program)
  prove working == supply.working
  periods = periods_of(working, program.period, program.budget)
  proof listed_periods_decide(supply, periods)
  found = Rhythm.of(periods, program.period)
  prove if found is some(it) { it.follows(supply) } by {
    if found is some(it) { periods_give_rhythm(supply, periods, it) }
  }

  clashes = clashes_of(grid, program.id)
  prove if clashes.first() is some(clash) { is_on_two_cores(grid, program.id, clash.start) }
  passes = periods.all(period => period.granted >= program.budget) and clashes.is_empty()
  ProgramReview { program, working, periods, rhythm: found, clashes, passes }
}

// The first of the periods that grant the least.
pub fn ProgramReview.leanest(self) -> Period {
  claim @periods.has(result) and every period in @periods { result.granted <= period.granted }

  @periods.min_by(period => period.granted) else panic("there's always a period")
}

pub fn review_for(programs: [ProgramReview], id: ProgramId) -> read ProgramReview {
  programs.first_where(it => it.program.id == id) else panic("no program has this id")
}

// A delay can't be relied on while one of its programs fails, so the chain then fails too.
fn review_chain(chain: Chain, programs: [ProgramReview]) -> ChainReview {
  claim if result.passes {
    result.rhythms.size == chain.steps.size and every start: Int {
      if start >= 0 { delay_at(result.rhythms, start) <= chain.limit }
    }
  }

  claim if result.delay is :found(worst) {
    worst.start >= 0 and delay_at(result.rhythms, worst.start) == worst.delay and every start: Int {
      if start >= 0 { delay_at(result.rhythms, start) <= worst.delay }
    }
  }

  claim if result.passes {
    every id in chain.steps { review_for(programs, id).passes }
  }

  if chain.steps.is_empty() { return ChainReview { chain, delay: :no_steps } }
  var rhythms = List<Rhythm>()
  for id in chain.steps {
    step = review_for(programs, id).rhythm else return ChainReview { chain, delay: :blocked(id) }
    rhythms.push(step)
  }

  worst = worst_of(rhythms) else return ChainReview { chain, delay: :too_many_starts }
  passes = worst.delay <= chain.limit and chain.steps.all(id => review_for(programs, id).passes)
  ChainReview { chain, rhythms, delay: :found(worst), passes }
}
