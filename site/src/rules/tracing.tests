import ./periods { periods_of }

test "the worst start keeps its height when it shares a column" {
  periods = periods_of(List.filled_by(1000, tick => tick == 503), 1000, 1)
  columns = profile([Rhythm.of(periods, 1000) else panic("it runs at tick 503")], 1000)
  expect columns.size == 200 and columns[100] == Column { start: 503, delay: 1001 }
}
