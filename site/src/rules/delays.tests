import ./periods { Budget, Offset, PeriodLength, periods_of }
import ./sketches { working_ticks_of }

fn program(sketch: Str, period: PeriodLength, budget: Budget, offset: Offset = 0) -> Rhythm {
  found = periods_of(working_ticks_of(sketch), period, budget, offset)
  Rhythm.of(found, period, offset) else panic("it never gets its budget")
}

test "the worst change comes just after the first program has read" {
  chain = [program(".##.......", 10, 2), program("...###....", 10, 3)]
  expect journey(chain, 0) == [Run { reads: 1, writes: 3 }, Run { reads: 3, writes: 6 }]
  expect worst_of(chain) == Worst { start: 1, delay: 15, repeat: 10 }
}

test "programs in the wrong order carry the delay across two ends of the cycle" {
  chain = [program("...###....", 10, 3), program(".##.......", 10, 2)]
  expect journey(chain, 3) == [Run { reads: 13, writes: 16 }, Run { reads: 21, writes: 23 }]
  expect worst_of(chain) == Worst { start: 3, delay: 20, repeat: 10 }
}

test "a run that began one tick before the data was written doesn't carry it" {
  chain = [program(".##.......", 10, 2), program("..###.....", 10, 3)]
  expect delay_from(chain, 0) == 15
}

test "a period that's short of its budget passes nothing on" {
  expect worst_of([program("##..##..", 4, 2)])?.delay == 6
  expect worst_of([program("##..#...", 4, 2)])?.delay == 10
}

test "the worst start can be in a later cycle" {
  // The runs read at 0, 6, 14 and 22, and then at 24.
  expect worst_of([program("#.....#.", 6, 1)]) == Worst { start: 6, delay: 9, repeat: 24 }

  // These read at 1, 9, 12 and 20, and the other program at 2, 10, 18 and 26.
  chain = [program(".#..#...", 6, 1), program("..#.....", 8, 1)]
  expect worst_of(chain) == Worst { start: 12, delay: 15, repeat: 24 }
}

test "a chain that takes too long to repeat gets no answer" {
  expect worst_of([program("#.", 997, 1), program(".#", 991, 1)]) is none
}

test "the period that leads up to the offset carries data like any other" {
  expect journey([program("..##......", 10, 2, offset: 7)], 0) == [Run { reads: 2, writes: 4 }]

  // This run read at tick 9 of the cycle before, so it has missed a change in tick 0.
  expect journey([program(".##......#", 10, 3, offset: 7)], 0) == [Run { reads: 9, writes: 13 }]
}
