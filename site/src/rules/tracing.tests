import ./periods { periods_of }
import ./player { played_delays }
import ./random_plans { random_plan }
import ./review { Review }

test "the worst start keeps its height when it shares a column" {
  periods = periods_of(List.filled_by(1000, tick => tick == 503), 1000, 1, 0)
  columns = profile([Rhythm.of(periods, 1000, 0) else panic("it runs at tick 503")], 1000)
  expect columns.size == 200 and columns[100] == Column { start: 503, delay: 1001 }
}

test "a journey that starts in a later cycle is drawn from that cycle" {
  // It runs at tick 2 of 10, in every other cycle.
  periods = periods_of(List.filled_by(10, tick => tick == 2), 20, 1, 0)
  route = Trace.of([Rhythm.of(periods, 20, 0) else panic("it runs at tick 2")], 13, 10)
  expect (route.from, route.start, route.arrival, route.to) == (10, 13, 23, 30)
}

test "the chart and the journey show the delays that playing the plan finds" (
  seed: u32,
  pick: u16,
) {
  set_time_limit(120s)
  source = random_plan(seed)
  for it in Review.of(source).chains {
    :found(worst) = it.delay else continue
    steps = it.chain.steps.map(id => source.programs[id])
    played = played_delays(source, steps, worst.repeat)[..worst.repeat].list()
    columns = profile(it.rhythms, worst.repeat)
    shares = played.chunks(worst.repeat.ceil_div(240)).list()
    expect columns.map(column => some(column.delay)) == shares.map(share => share.max())
    expect columns.all(column => played[column.start] == column.delay)

    start = Int(pick) % worst.repeat
    route = Trace.of(it.rhythms, start, source.grid.cycle)
    expect route.arrival == start + played[start]
    expect route.hops.sum(hop => hop.run.writes - hop.ready) == played[start]
    expect route.from <= start and route.arrival <= route.to
  }
}

test "a run across the end of the cycle is drawn at the start of the journey too" {
  periods = periods_of(List.filled_by(10, tick => tick is 0 | 1 | 8 | 9), 10, 4, 7)
  hop = Trace.of([Rhythm.of(periods, 10, 7) else panic("it runs from tick 8")], 0, 10).hops[0]
  expect hop.run == Run { reads: 8, writes: 12 }
  expect hop.other_runs == [Run { reads: -2, writes: 2 }, Run { reads: 18, writes: 22 }]
}
