import ./sketches { Doodle, Few, grid_of }

// Each window's start, length and switching ticks.
fn shapes(core: Str, cost: SwitchCost) -> List<(Int, Int, Int)> {
  windows_of(grid_of([core]), cost)
    .map(it => (Int(it.span.start), Int(it.span.length), it.switching))
}

fn working(cores: [Str], cost: SwitchCost) -> Text {
  working_ticks(grid_of(cores), cost, 0).map(works => if works { "#" } else { "." }).join("")
}

expect shapes("....", 1) == []
expect shapes("aaab.aa.", 2) == [(0, 3, 2), (3, 1, 1), (5, 2, 2)]

test "a window across the end of the cycle pays for one switch" {
  expect shapes("aaa.bb.a", 2) == [(4, 2, 2), (7, 4, 2)]
  expect working(["aaa.bb.a"], 2) == ".##....."
}

test "a program that has a core to itself pays for none" {
  expect shapes("aaaa", 9) == [(0, 4, 0)]
  expect working(["aaaa"], 9) == "####"
}

test "a program pays again after an idle tick, or on another core" {
  expect working(["aa.aa."], 1) == ".#..#."
  expect working(["aaa...", "...aaa"], 1) == ".##.##"
}

test "the windows cover just what's painted, once each" (doodle: Doodle, cost: Few) {
  drawn = doodle.grid()
  found = windows_of(drawn, cost)
  var repainted = Grid(drawn.cycle, 3)
  for window in found { repainted.paint(window.core, window.span, window.program) }
  expect repainted == drawn
  expect found.sum(window => Int(window.span.length)) == drawn.painted_ticks()
}

test "the working ticks are what the windows have left after switching" (
  doodle: Doodle,
  cost: Few,
  program: Few,
) {
  drawn = doodle.grid()
  var expected = List.filled(drawn.cycle, false)
  for window in windows_of(drawn, cost).filter(it => it.program == program) {
    for tick in window.span.start + window.switching..window.span.end() {
      expected[tick % drawn.cycle] = true
    }
  }

  expect working_ticks(drawn, cost, program) == expected
}
