import ./sketches { Doodle, Few, Short, grid_of, plan_of, sketch_of }

fn topped(cores: [Str], period: Int, budget: Int, offset: Int = 0) -> Text? {
  before = plan_of(grid_of(cores), period, budget: budget, offset: offset)
  topped_up(before, before.programs[0]).map(after => sketch_of(after.grid).join(" "))
}

expect topped(["........"], 4, 2) == "aa.aaa.a"
expect topped(["...aa..."], 8, 2) == "...aaa.."
expect topped(["b..b..bb"], 8, 2) == "baabaabb"
expect topped(["b......."], 16, 4) == "baaa...."
expect topped(["baabbbbb", "b..bbbbb"], 8, 2) is none
expect topped(["........"], 4, 2, offset: 3) == "a.aaa.aa"

test "it gives the budget, paints only idle ticks, and makes no clash" (
  doodle: Doodle,
  period: Short,
  offset: Short,
  extra: Few,
  cost: Few,
) {
  var before = plan_of(doodle.grid(), period, budget: extra + 1, offset: offset % period)
  before.switch_cost = cost
  program = before.programs[0]
  after = topped_up(before, program) else return
  verdict = review_program(after.grid, cost, program)
  expect verdict.periods.all(it => it.granted > extra)
  expect verdict.clashes == review_program(before.grid, cost, program).clashes
  for core, owners in before.grid.cores {
    for tick, owner in owners {
      now = after.grid.owner(core, tick)
      expect now == owner or (owner is none and now == 0)
    }
  }
}

test "an empty computer has room for any budget that fits its period" (
  cycle: Short,
  period: Short,
  budget: Short,
  offset: Short,
  cost: Few,
  more_cores: Few,
) {
  var empty = plan_of(Grid(cycle, 1 + more_cores), period, budget: budget, offset: offset % period)
  empty.switch_cost = cost
  expect (topped_up(empty, empty.programs[0]) is none) == (budget > period)
}
