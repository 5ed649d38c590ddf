import ./examples
import ./follower { delay_of_one_change, first_write }
import ./player { played_delays, played_grants, played_pass }
import ./random_plans { random_plan }
import ./sketches { Doodle, Few, grid_of, plan_of }

fn granted(review: Review) -> List<List<Int>> {
  review.programs.map(it => it.periods.map(period => period.granted))
}

test "in the first example, only Displays is short" {
  review = Review.of(examples.fly_by_wire())
  expect granted(review) == [[4, 4, 4], [7, 7, 7], [4, 4, 4], [11, 11], [8, 6], [11]]
  expect review.programs.map(it => it.passes) == [true, true, true, true, false, true]
  expect review.chains[0].delay == :found(Worst { start: 1, delay: 36, repeat: 60 })

  // Air data writes at 25 and Navigation at 46. Displays is short just then, so it writes at 85.
  expect review.chains[1].delay == :found(Worst { start: 1, delay: 84, repeat: 60 })
  expect review.chains.map(it => it.passes) == [true, false]
}

test "a tick on two cores counts once, and the program fails even with its budget" {
  program = Program { id: 0, name: "A", period: 4, budget: 3 }
  review = review_program(grid_of(["aa..", ".aa."]), 0, program)
  expect review.leanest().granted == 3 and not review.passes
}

test "a chain passes at its limit, but not a tick over it, or with a program that fails" {
  var edited = examples.fly_by_wire()
  edited.put_chain(0, Chain { ..edited.chains[0], limit: 36 })
  edited.put_chain(1, Chain { ..edited.chains[0], name: "Tighter", limit: 35 })
  expect Review.of(edited).chains.map(it => it.passes) == [true, false]
  edited.paint(1, Span { start: 0, length: 1 }, 0)
  expect Review.of(edited).chains.map(it => it.passes) == [false, false]
}

type Brief = Int where 1 <= it <= 6
data Needs { period: Brief, extra_budget: Few, offset: Brief }

test "the longest delay is the one that following every start finds" (
  doodle: Doodle,
  cost: Few,
  needs: [Needs; 3],
  picks: [Few; 3],
) {
  var source = plan_of(doodle.grid(), 1)
  source.switch_cost = cost
  for id, need in needs {
    source.put_program(Program {
      id,
      name: "{id}",
      period: need.period,
      budget: need.extra_budget + 1,
      offset: need.offset % need.period,
    })
  }

  // The chain is made of programs that run, if there are any, or it would nearly always be blocked.
  running = source.programs.filter(program => first_write(source, program, 0) is not none)
  choices = if running.is_empty() { source.programs } else { running }
  source.add_chain(Chain {
    name: "Chain",
    limit: 9,
    steps: picks.map(pick => choices[pick % choices.size].id),
  })

  match Review.of(source).chains[0].delay {
    :found(worst) => {
      delays = List.filled_by(
        worst.repeat + 20,
        start => delay_of_one_change(source, start) else panic("lost"),
      )
      expect delays.max() == worst.delay and delays.find(worst.delay) == worst.start
    }
    other => { expect other is :blocked(_) and running.is_empty() }
  }
}

// What playing the chain finds, with the README's limit of 20,000 ticks.
fn played_outcome(source: Plan, chain: Chain) -> Delay {
  steps = chain.steps.map(id => source.programs[id])
  if steps.is_empty() { return :no_steps }
  for step in steps {
    if played_grants(source, step).all(ticks => ticks < step.budget) { return :blocked(step.id) }
  }

  var repeat: Int = source.grid.cycle
  while repeat <= 20_000 and steps.any(step => repeat % step.period != 0) {
    repeat += source.grid.cycle
  }

  if repeat > 20_000 { return :too_many_starts }
  delays = played_delays(source, steps, repeat + source.grid.cycle)
  delay = delays.max() else panic("there's always a start")
  :found(Worst { start: delays.find(delay) else panic("it's one of them"), delay, repeat })
}

fn expect_as_played(source: Plan) -> Review {
  review = Review.of(source)
  passing = source.programs.map(program => played_pass(source, program))
  expect granted(review) == source.programs.map(program => played_grants(source, program))
  expect review.programs.map(it => it.passes) == passing
  expect review.chains.map(it => it.chain) == source.chains
  for it in review.chains {
    outcome = played_outcome(source, it.chain)
    is_in_time = outcome is :found(worst) and worst.delay <= it.chain.limit
    expect it.delay == outcome
    expect it.passes == (is_in_time and it.chain.steps.all(id => passing[id]))
  }

  review
}

test "a plan of any size gets the verdicts that playing it does" (seed: u32) {
  set_time_limit(120s)
  _ = expect_as_played(random_plan(seed))
}

test "the random plans reach every verdict, and long chains in long cycles" {
  set_time_limit(120s)
  var chains = List<ChainReview>()
  for seed in 0..300 {
    chains.append(expect_as_played(random_plan(u32(seed))).chains)
  }

  expect chains.any(it => it.delay is :no_steps) and chains.any(it => it.delay is :blocked(_))
  expect chains.any(it => it.delay is :too_many_starts)
  expect chains.count(it => it.delay is :found(_)) > chains.size / 3
  expect chains.any(it => it.passes and it.chain.steps.size == 8)
  expect chains.any(it => it.delay is :found(worst) and worst.start > 1000)
}

// Two programs that each have a core to themselves.
fn pair(cycle: Int, periods: [Int]) -> Plan {
  var made = Plan("Pair", cycle, 2)
  for id, period in periods {
    made.put_program(Program { id, name: "{id}", period, budget: 1 })
    made.paint(id, Span { start: 0, length: cycle }, id)
  }

  made.add_chain(Chain { name: "Chain", limit: 100_000, steps: [0, 1] })
  made
}

test "a chain is followed for 20,000 ticks, and not for one more" {
  expect expect_as_played(pair(1000, [625, 32])).chains[0].delay
    is :found(Worst { repeat: 20_000, .. })
  expect expect_as_played(pair(3, [59, 113])).chains[0].delay == :too_many_starts
}

test "the largest plan gets the verdicts that playing it does" {
  set_time_limit(120s)
  offset_step = each(0, 22)
  var largest = Plan("Largest", 1000, 8)
  largest.switch_cost = 50
  periods = [1000, 625, 800, 500, 400, 250]
  for id in 0..12 {
    (period, offset) = (periods[id % 6], offset_step * id)
    largest.put_program(Program { id, name: "{id}", period, budget: 20 + 5 * id, offset })
    largest.paint(id % 8, Span { start: 83 * id, length: 300 }, id)
  }

  for number in 0..8 {
    steps = List.filled_by(8, step => ProgramId((number + 5 * step) % 12))
    largest.add_chain(Chain { name: "{number}", limit: 9000, steps })
  }

  expect expect_as_played(largest).chains
    .all(it => it.delay is :found(Worst { repeat: 20_000, .. }))
}

fn outcomes(source: Plan) -> List<(Chain, Delay, Bool)> {
  Review.of(source).chains.map(it => (it.chain, it.delay, it.passes))
}

test "removing a program changes no chain's steps, delay or verdict" (seed: u32) {
  set_time_limit(120s)
  var edited = random_plan(seed)
  (before, programs) = (outcomes(edited), copy edited.programs)
  for program in programs { edited.remove_program(program.id) }
  expect outcomes(edited) == before
  expect edited.programs
    == programs.filter(it => before.any(((chain, _, _)) => chain.steps.has(it.id)))
}

// All the paint and all the offsets come `ticks` later.
fn slid(source: Plan, ticks: Int) -> Plan {
  var moved = copy source
  for core, owners in source.grid.cores {
    for tick, owner in owners {
      moved.paint(core, Span { start: (tick + ticks).floor_mod(owners.size), length: 1 }, owner)
    }
  }

  for it in source.programs {
    moved.put_program(Program { ..it, offset: (it.offset + ticks).floor_mod(it.period) })
  }

  moved
}

fn verdicts(source: Plan) -> (List<Bool>, List<(Bool, Delay)>) {
  review = Review.of(source)
  chains = review.chains.map(it => match it.delay {
    :found(worst) => (it.passes, Delay.found(Worst { ..worst, start: 0 }))
    other => (it.passes, other)
  })

  (review.programs.map(it => it.passes), chains)
}

test "sliding the paint and the offsets changes no verdict and no longest delay" (
  seed: u32,
  ticks: i16,
) {
  set_time_limit(120s)
  source = random_plan(seed)
  expect verdicts(slid(source, ticks)) == verdicts(source)
}
