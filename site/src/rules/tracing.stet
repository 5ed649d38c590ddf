// What the two drawings of a chain are made from.
import ./delays { delay_from, journey }
import ./periods { Run }
import ./rhythm { Rhythm }

// More than these would be too thin to see.
const max_columns = 240
const max_other_runs = 150

// The data waits for a program from `ready` until the run that carries it reads.
pub data Hop { ready: Int, run: Run, other_runs: List<Run> }

// One change's way through a chain. `from` and `to` bound the whole cycles that it touches.
pub data Trace { start: Int, arrival: Int, from: Int, to: Int, hops: List<Hop> }

pub fn Trace.of(chain: [Rhythm], start: Int, cycle: Int) -> Trace {
  runs = journey(chain, start)
  arrival = start + delay_from(chain, start)
  (from, to) = (start - start % cycle, arrival.ceil_div(cycle) * cycle)
  hops = List.filled_by(runs.size, step => Hop {
    ready: if step == 0 { start } else { runs[step - 1].writes },
    run: runs[step],
    other_runs: runs_between(chain[step], from, to).filter(run => run != runs[step]),
  })

  Trace { start, arrival, from, to, hops }
}

fn runs_between(program: Rhythm, from: Int, to: Int) -> List<Run> {
  var runs = List<Run>(), run = run_under_way(program, from) else program.next_run(from)
  while run.reads < to {
    if runs.size == max_other_runs { return [] }
    runs.push(run)
    run = program.next_run(run.writes)
  }

  runs
}

// A run can cross the end of the cycle, and there's no start-up, so even tick 0 may be in one.
fn run_under_way(program: Rhythm, moment: Int) -> Run? {
  for run in program.runs {
    reads = moment - (moment - run.reads).floor_mod(program.repeat)
    writes = reads + run.writes - run.reads
    if writes > moment { return Run { reads, writes } }
  }

  none
}

pub data Column { start: Int, delay: Int }

// The delay from each start. Where starts have to share a column, it has the worst of them.
pub fn profile(chain: [Rhythm], repeat: Int) -> List<Column> {
  width = repeat.ceil_div(max_columns)
  var columns = List<Column>()
  for start in 0..repeat {
    column = Column { start, delay: delay_from(chain, start) }
    if start % width == 0 {
      columns.push(column)
    } else if column.delay > columns[start / width].delay {
      columns[start / width] = column
    }
  }

  columns
}
