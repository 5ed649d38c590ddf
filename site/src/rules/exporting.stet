// The table of windows, as it's shown and as it's exported.
import csv
import fields
import ./plan { Plan }
import ./review { Review, review_for }
import ./words

// Cores count from 1, as they do on the page. `check` is the verdict on the window's program, so
// that a fault is still flagged once the table has left the page.
pub data WindowRow {
  core: Int,
  program: Text,
  program_id: Int,
  start: Int,
  length: Int,
  switching: Int,
  working: Int,
  wraps: Bool,
  passes: Bool,
  check: Text,
}

pub WindowRow is fields.Fields

pub fn rows_of(plan: Plan, review: Review) -> List<WindowRow> {
  review.windows.map(window => {
    verdict = review_for(review.programs, window.program)
    WindowRow {
      core: window.core + 1,
      program: verdict.program.name,
      program_id: window.program,
      start: window.span.start,
      length: window.span.length,
      switching: window.switching,
      working: window.working(),
      wraps: window.span.end() > plan.grid.cycle,
      passes: verdict.passes,
      check: check_text(verdict.passes, not verdict.clashes.is_empty()),
    }
  })
}

table check_text(passes: Bool, clashes: Bool) -> Str {
  true  | _     => "Passes"
  false | true  => "On two cores"
  false | false => "Short of budget"
}

// Times are in ticks. Each row has the cycle and the tick's length, so that the file stands alone.
pub fn csv_of(plan: Plan) -> Text {
  var out = csv.Writer.for_people(',', [:general, :words])
  out.write_row([
    "core", "program", "start", "length", "switching", "working", "wraps", "start_ms", "length_ms",
    "cycle", "tick_us", "check",
  ])
  for row in rows_of(plan, Review.of(plan)) {
    out.write_row([
      "{row.core}",
      row.program,
      "{row.start}",
      "{row.length}",
      "{row.switching}",
      "{row.working}",
      if row.wraps { "yes" } else { "no" },
      words.milliseconds(row.start, plan.tick_length),
      words.milliseconds(row.length, plan.tick_length),
      "{plan.grid.cycle}",
      "{plan.tick_length}",
      row.check,
    ])
  }

  // Without this mark, Excel misreads names that aren't ASCII.
  "\u{feff}{out.take_text()}"
}
