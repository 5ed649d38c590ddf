import ./sketches { grid_of, sketch_of }

test "paint covers what was there, on its own core alone" {
  var drawn = grid_of(["aaa...", "aaa..."])
  drawn.paint(1, Span.between(4, 2), 1)
  expect sketch_of(drawn) == ["aaa...", "aabbb."]
}

test "paint goes on across the end of the cycle" {
  var drawn = Grid(6, 1)
  drawn.paint(0, Span { start: 4, length: 3 }, 0)
  expect sketch_of(drawn) == ["a...aa"]
}

expect sketch_of(grid_of(["aabb", "b..a"]).without(0)) == ["..bb", "b..."]
expect sketch_of(grid_of(["aabb"]).resized(5, 2)) == ["aabb.", "....."]
expect sketch_of(grid_of(["aabb", "cccc"]).resized(3, 1)) == ["aab"]
