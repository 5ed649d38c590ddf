import ./findings { findings_of }
import ./grid { Grid, Span }
import ./plan { Microseconds }
import ./player { played_grants, played_pass }
import ./random_plans { random_plan }

// A line of the file, as someone would read it who had nothing else.
data Line {
  core: Int,
  program: Text,
  start: Int,
  length: Int,
  switching: Int,
  working: Int,
  wraps: Text,
  start_ms: F64,
  length_ms: F64,
  cycle: Int,
  tick_us: Int,
  check: Text,
  plan_check: Text,
  period: Int,
  offset: Int,
}

Line is csv.Csv

fn exported(source: Plan) -> List<Line> {
  csv.decode<Line>(csv_of(source), ',') catch e { panic("{e}") }
}

fn micros(milliseconds: F64) -> Int? { (milliseconds * 1000.0).round().to_int() }

test "the paint can be made again from the file" (seed: u32, tick_length: Microseconds) {
  set_time_limit(120s)
  var source = random_plan(seed)
  source.tick_length = tick_length
  var repainted = Grid(source.grid.cycle, source.grid.core_count())
  lines = exported(source)
  for line in lines {
    owner = source.programs.first_where(program => program.name == line.program)?.id
    repainted.paint(line.core - 1, Span { start: line.start, length: line.length }, owner)
    expect line.cycle == source.grid.cycle and line.tick_us == tick_length
    expect line.wraps == if line.start + line.length > line.cycle { "yes" } else { "no" }
    expect micros(line.start_ms) == line.start * tick_length
    expect micros(line.length_ms) == line.length * tick_length
  }

  expect repainted == source.grid
  expect lines.sum(line => line.length) == source.grid.painted_ticks()
}

test "the file grants each period what playing the plan does, and says who passes" (seed: u32) {
  set_time_limit(120s)
  source = random_plan(seed)
  (lines, cycle) = (exported(source), source.grid.cycle)
  for program in source.programs {
    passes = played_pass(source, program)
    var works = List.filled(cycle, false)
    for line in lines.filter(it => it.program == program.name) {
      for offset in 0..line.working { works[(line.start + line.switching + offset) % cycle] = true }
      expect (line.period, line.offset) == (program.period, program.offset)
      expect (line.check == "Passes") == passes
    }

    for number, granted in played_grants(source, program) {
      ticks = List.filled_by(program.period, at => program.offset + number * program.period + at)
      expect ticks.count(tick => works[tick % cycle]) == granted
    }
  }
}

// A random plan nearly always fails, so what fails is taken out, a piece at a time, until it
// passes.
test "the file says that the plan passes just when it has no problem" (seed: u32) {
  set_time_limit(120s)
  var source = random_plan(seed)
  loop {
    last_problem = findings_of(source, Review.of(source)).last()
    verdict = if last_problem is none { "Passes" } else { "Fails" }
    expect exported(source).all(line => line.plan_check == verdict)
    match last_problem?.subject {
      some(:chain(index)) => source.remove_chain(index)
      some(:clash(id) | :budget(id)) => source.remove_program(id)
      none => break
    }
  }
}

test "a name that a spreadsheet would run is marked, and stays apart from the marked name" {
  var source = Plan("Formulas", 2, 1)
  for id, name in ["=1+1", "'=1+1"] {
    source.put_program(Program { id, name, period: 2, budget: 1 })
    source.paint(0, Span { start: id, length: 1 }, id)
  }

  expect exported(source).map(line => line.program) == ["'=1+1", "''=1+1"]
}
