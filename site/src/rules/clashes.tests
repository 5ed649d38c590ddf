import ./sketches { grid_of }

fn ranges(cores: [Str]) -> List<(Int, Int)> {
  clashes_of(grid_of(cores), 0).map(span => (Int(span.start), span.end()))
}

expect ranges(["aaaa..", "..aaaa"]) == [(2, 4)]
expect ranges(["a....a", "bbbbbb", "aa..aa"]) == [(0, 1), (5, 6)]

test "moving straight from one core to another isn't a clash" {
  expect ranges(["aaabbb", "bbbaaa"]) == []
}
