// A program can only be on one core at a time, whether it's working there or being switched in.
import ./grid { Grid, ProgramId, Span, Tick }

pub spec fn is_on_two_cores(grid: Grid, program: ProgramId, tick: Int) -> Bool {
  any one in 0..grid.cores.size {
    any other in 0..grid.cores.size {
      one != other and grid.cores[one][tick] == program and grid.cores[other][tick] == program
    }
  }
}

pub spec fn is_among(spans: [Span], tick: Int) -> Bool {
  any span in spans { span.start <= tick < span.end() }
}

// The stretches of the cycle in which the program is painted on more than one core.
pub fn clashes_of(grid: Grid, program: ProgramId) -> List<Span> {
  claim every tick in 0..grid.cycle {
    is_on_two_cores(grid, program, tick) == is_among(result, tick)
  }

  claim every span in result { span.end() <= grid.cycle }

  var spans = List<Span>()
  for tick in 0..grid.cycle {
    if is_doubled(grid, program, tick) { add_tick(edit spans, tick) }
  }

  spans
}

fn add_tick(edit spans: List<Span>, tick: Tick) {
  proved require every span in spans { span.end() <= tick }
  claim every span in spans { span.end() <= tick + 1 }
  claim every other: Int {
    is_among(spans, other) == (other == tick or is_among(old spans, other))
  }

  if spans.last() is some(latest) and latest.end() == tick {
    spans[spans.size - 1].length += 1
  } else {
    spans.push(Span { start: tick, length: 1 })
  }
}

fn is_doubled(grid: Grid, program: ProgramId, tick: Tick) -> Bool {
  claim result == is_on_two_cores(grid, program, tick)

  first = grid.cores.find_where(owners => owners[tick] == program)
  last = grid.cores.find_last_where(owners => owners[tick] == program)
  first != last
}
