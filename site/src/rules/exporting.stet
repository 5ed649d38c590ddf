// The table of windows, as it's shown and as it's exported.
import csv
import fields
import ./clashes { is_on_two_cores }
import ./findings { findings_of }
import ./plan { Plan, Program }
import ./review { Review, review_for, should_pass }
import ./windows { Window, work_agrees, works_at }
import ./words

// Cores count from 1, as they do on the page. `check` is the verdict on the window's program, so
// that a fault is still flagged once the table has left the page.
pub data WindowRow {
  core: Int,
  program: Text,
  program_id: Int,
  start: Int,
  length: Int,
  switching: Int,
  working: Int,
  wraps: Bool,
  passes: Bool,
  check: Text,
}

pub WindowRow is fields.Fields

// A row's working ticks follow its switch, and may go on after the end of the cycle.
spec fn WindowRow.works_in(self, tick: Int, cycle: Int) -> Bool {
  (from, to) = (@start + @switching, @start + @switching + @working)
  from <= tick < to or from <= tick + cycle < to
}

spec fn is_granted(rows: [WindowRow], name: Str, tick: Int, cycle: Int) -> Bool {
  any row in rows { row.program == name and row.works_in(tick, cycle) }
}

spec fn WindowRow.shows(self, window: Window, cycle: Int) -> Bool {
  (@core, @program_id) == (window.core + 1, window.program)
    and @start == window.span.start
    and @length == window.span.length
    and @switching == window.switching
    and @switching + @working == @length
    and @wraps == (@start + @length > cycle)
}

spec fn WindowRow.speaks_for(self, program: Program, plan: Plan) -> Bool {
  passes = should_pass(plan.grid, plan.switch_cost, program)
  clashes = any tick in 0..plan.grid.cycle { is_on_two_cores(plan.grid, program.id, tick) }
  (@program == program.name) == (@program_id == program.id)
    and if @program_id == program.id {
      @passes == passes and (@check == "Passes") == passes and (@check == "On two cores") == clashes
    }
}

pub fn rows_of(plan: Plan, review: Review) -> List<WindowRow> {
  claim result.size == review.windows.size
  claim every at, row in result { row.shows(review.windows[at], plan.grid.cycle) }
  claim if review.is_of(plan) {
    every row in result {
      every program in plan.programs { row.speaks_for(program, plan) }
    }
  }

  // Someone who has only the table, and goes by names, finds the ticks that decided each budget.
  claim every program in plan.programs {
    every tick in 0..plan.grid.cycle {
      if review.is_of(plan) {
        is_granted(result, program.name, tick, plan.grid.cycle)
          == works_at(plan.grid, plan.switch_cost, program.id, tick)
      }
    }
  } by {
    work_agrees(plan.grid, plan.switch_cost, review.windows, program.id, tick)
    prove every at, window in review.windows {
      (window.program == program.id and window.works_in(tick, plan.grid.cycle))
        == (result[at].program == program.name and result[at].works_in(tick, plan.grid.cycle))
    }
  }

  review.windows.map(window => row_of(plan, review, window))
}

fn row_of(plan: Plan, review: Review, window: Window) -> WindowRow {
  claim result.shows(window, plan.grid.cycle)
  claim if review.is_of(plan) {
    every program in plan.programs { result.speaks_for(program, plan) }
  }

  verdict = review_for(review.programs, window.program)
  prove if review.is_of(plan) and verdict.clashes.first() is some(clash) {
    is_on_two_cores(plan.grid, window.program, clash.start)
  }

  WindowRow {
    core: window.core + 1,
    program: verdict.program.name,
    program_id: window.program,
    start: window.span.start,
    length: window.span.length,
    switching: window.switching,
    working: window.working(),
    wraps: window.span.end() > plan.grid.cycle,
    passes: verdict.passes,
    check: check_text(verdict.passes, not verdict.clashes.is_empty()),
  }
}

table check_text(passes: Bool, clashes: Bool) -> Str {
  true  | _     => "Passes"
  false | true  => "On two cores"
  false | false => "Short of budget"
}

// Times are in ticks. Each row has the cycle, the tick's length, the whole plan's verdict and its
// program's periods, so that the file stands alone.
pub fn csv_of(plan: Plan) -> Text {
  review = Review.of(plan)
  plan_check = if findings_of(plan, review).is_empty() { "Passes" } else { "Fails" }
  var out = csv.Writer.for_people(',', [:general, :words])
  out.write_row([
    "core", "program", "start", "length", "switching", "working", "wraps", "start_ms", "length_ms",
    "cycle", "tick_us", "check", "plan_check", "period", "offset",
  ])
  for row in rows_of(plan, review) {
    program = plan.program(row.program_id)
    out.write_row([
      "{row.core}",
      row.program,
      "{row.start}",
      "{row.length}",
      "{row.switching}",
      "{row.working}",
      if row.wraps { "yes" } else { "no" },
      words.milliseconds(row.start, plan.tick_length),
      words.milliseconds(row.length, plan.tick_length),
      "{plan.grid.cycle}",
      "{plan.tick_length}",
      row.check,
      plan_check,
      "{program.period}",
      "{program.offset}",
    ])
  }

  // Without this mark, Excel misreads names that aren't ASCII.
  "\u{feff}{out.take_text()}"
}
