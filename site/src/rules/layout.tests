import ./grid { Span }
import ./player { played_grants }
import ./random_plans { random_plan }
import ./review { review_program }

expect marks(0, 60, 12) == [0, 5, 10, 15, 20, 25, 30, 35, 40, 45, 50, 55]
expect marks(41, 146, 5) == [50, 100]
expect marks(0, 1, 12) == [0]

test "a switch can be cut by the end of the cycle too" {
  window = Window { core: 0, program: 0, span: Span { start: 8, length: 6 }, switching: 3 }
  expect pieces_of(window, 10)
    == [Piece { from: 8, to: 10, switching: 2 }, Piece { from: 0, to: 4, switching: 1 }]
}

test "each tick of a program's lane shows its own period, and the leanest is in view" (seed: u32) {
  set_time_limit(120s)
  source = random_plan(seed)
  cycle = source.grid.cycle
  for program in source.programs {
    row = period_row(review_program(source.grid, source.switch_cost, program))
    grants = played_grants(source, program)
    drawn = row.boxes.flat_map(
      box => List.filled_by(box.to - box.from, at => (box.from + at, box.granted))
    )
    first = (row.number - 1) * cycle
    expect drawn == List.filled_by(cycle, tick => {
      number = (first + tick - program.offset).floor_div(program.period)
      (tick, grants[number.floor_mod(grants.size)])
    })

    expect row.boxes[1..].all(box => (first + box.from - program.offset) % program.period == 0)
    expect row.boxes.map(box => box.granted).min() == grants.min()
    expect row.cycle_count * cycle == grants.size * program.period
  }
}
