import ./periods { periods_of }

test "the worst start keeps its height when it shares a column" {
  periods = periods_of(List.filled_by(1000, tick => tick == 503), 1000, 1)
  columns = profile([Rhythm.of(periods, 1000) else panic("it runs at tick 503")], 1000)
  expect columns.size == 200 and columns[100] == Column { start: 503, delay: 1001 }
}

test "a journey that starts in a later cycle is drawn from that cycle" {
  // It runs at tick 2 of 10, in every other cycle.
  periods = periods_of(List.filled_by(10, tick => tick == 2), 20, 1)
  route = Trace.of([Rhythm.of(periods, 20) else panic("it runs at tick 2")], 13, 10)
  expect (route.from, route.start, route.arrival, route.to) == (10, 13, 23, 30)
}
