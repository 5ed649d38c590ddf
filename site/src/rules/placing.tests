import ./plan { Program }
import ./sketches { Doodle, Few, Short, grid_of, sketch_of }
import ./grid { Grid }
import ./windows { windows_of }

fn plan_of(drawn: Grid, period: Int) -> Plan {
  var made = Plan("Test", drawn.cycle, drawn.core_count())
  for id in 0..3 {
    made.put_program(Program { id, name: "{id}", period, budget: 1, offset: period - 1 })
  }

  for window in windows_of(drawn, 0) { made.paint(window.core, window.span, window.program) }
  made
}

// Places "a" on the first core, once or with a period.
fn placed(cores: [Str], start: Int, length: Int, period: Int? = none) -> (Text, Refusal?) {
  var edited = plan_of(grid_of(cores), period else 5)
  span = Span { start, length }
  refusal =
    Placement { program: 0, core: 0, span, in_every_period: period is not none }.apply(edit edited)
  (sketch_of(edited.grid).join(" "), refusal)
}

expect placed(["........"], 6, 3) == ("a.....aa", none)
expect placed(["........"], 7, 2, period: 4) == ("a..aa..a", none)
expect placed(["........"], 1, 4, period: 4) == ("aaaaaaaa", none)
expect placed(["........"], 1, 2, period: 8) == (".aa.....", none)
expect placed(["aa...b..", "..aa...."], 1, 3) == ("aaaa.b.. ..aa....", none)

test "a period has to divide the cycle, and hold the window" {
  expect placed(["b......."], 0, 2, period: each(3, 16)) == ("b.......", :uneven_period)
  expect placed(["b......."], 0, 5, period: 4) == ("b.......", :over_period)
}

test "the lowest tick that's in the way is named, though it's the last to be painted" {
  expect placed(["c...b..."], 3, 2, period: 4) == ("c...b...", :taken(0, 2))
}

data Entry { program: Few, core: Few, start: Short, length: Short, in_every_period: Bool }

fn Entry.in_cycle(self, cycle: Int) -> Placement {
  span = Span { start: @start % cycle, length: min(@length, cycle) }
  Placement { program: @program, core: @core, span, in_every_period: @in_every_period }
}

// The ticket's words, a tick at a time. It changes the cores only if it refuses nothing.
fn model(edit cores: List<List<ProgramId?>>, it: Placement, period: Int) -> Refusal? {
  cycle = cores[0].size
  if it.in_every_period and cycle % period != 0 { return :uneven_period }
  if it.in_every_period and it.span.length > period { return :over_period }
  var ticks = List<Int>(), start: Int = it.span.start
  loop {
    for step in 0..it.span.length { ticks.push((start + step) % cycle) }
    start = (start + period) % cycle
    if start == it.span.start or not it.in_every_period { break }
  }

  for tick in ticks.sorted() {
    if cores[it.core][tick] is some(owner) and owner != it.program { return :taken(tick, owner) }
  }

  for tick in ticks { cores[it.core][tick] = it.program }
  none
}

test "placing does what painting a tick at a time would" (doodle: Doodle, entry: Entry) {
  for period in 1..=13 {
    var edited = plan_of(doodle.grid(), period), expected = copy edited.grid.cores
    placement = entry.in_cycle(doodle.cycle)
    expect placement.apply(edit edited) == model(edit expected, placement, period)
    expect edited.grid.cores == expected
  }
}
