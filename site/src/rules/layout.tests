import ./grid { Span }

expect marks(0, 60, 12) == [0, 5, 10, 15, 20, 25, 30, 35, 40, 45, 50, 55]
expect marks(41, 146, 5) == [50, 100]
expect marks(0, 1, 12) == [0]

test "a switch can be cut by the end of the cycle too" {
  window = Window { core: 0, program: 0, span: Span { start: 8, length: 6 }, switching: 3 }
  expect pieces_of(window, 10)
    == [Piece { from: 8, to: 10, switching: 2 }, Piece { from: 0, to: 4, switching: 1 }]
}
