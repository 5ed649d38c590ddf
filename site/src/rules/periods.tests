import ./sketches { working_ticks_of }

fn periods(sketch: Str, length: PeriodLength, budget: Budget, offset: Offset = 0) -> List<Period> {
  periods_of(working_ticks_of(sketch), length, budget, offset)
}

test "spare time in one period doesn't make up for another" {
  expect periods("####...#", 4, 2) == [
    Period { start: 0, granted: 4, run: Run { reads: 0, writes: 2 } },
    Period { start: 4, granted: 1, run: none },
  ]
}

test "a run can be spread over several windows, and ends when it has had its budget" {
  expect periods(".#..##.#", 8, 3)[0].run == Run { reads: 1, writes: 6 }
}

test "a period that doesn't divide the cycle is followed into later cycles" {
  // Three cycles are ##.#..|.###.#|...###|.#...#.
  expect periods("##.#...#", 6, 3).map(period => period.granted) == [3, 4, 3, 2]
}

test "a period can be longer than the cycle" {
  expect periods("#...", 8, 2)
    == [Period { start: 0, granted: 2, run: Run { reads: 0, writes: 5 } }]
  expect periods("#...", 6, 2).map(period => period.granted) == [2, 1]
}

test "periods begin at the offset, and one across the end of the cycle counts whole" {
  expect periods("#..##..#", 4, 2, offset: 3) == [
    Period { start: 3, granted: 2, run: Run { reads: 3, writes: 5 } },
    Period { start: 7, granted: 2, run: Run { reads: 7, writes: 9 } },
  ]
}

test "an offset can be in a later cycle" {
  expect periods("#...", 6, 2, offset: 5).map(it => (it.start, it.granted)) == [(5, 1), (11, 2)]
}
