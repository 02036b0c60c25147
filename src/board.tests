const first_line = LineId { order: 1, index: 0 }

fn span(start: Distance, end: Distance) -> Span { Span { start, end } }

test "the ledger follows a board through its cuts" {
  var board = Board.new(1, 2400)
  expect board.cut(1, span(900, 903)) == (2, 3)
  board.send(2, :customer(first_line))
  expect board.cut(3, span(100, 103)) == (4, 5)
  board.send(4, :scrap)
  expect board.ledger()
    == Ledger { original: 2400, pieces: 900, blade_loss: 6, scrap: 100, remainder: 1394 }
}

test "a blade at either end leaves wood on one side only" {
  var board = Board.new(1, 100)
  expect board.cut(1, span(0, 2)) == (none, 2)
  expect board.cut(2, span(97, 98)) == (3, none)
  expect board.ledger().blade_loss == 3 and board.ledger().remainder == 97
}

test "a flaw stays in the same wood after a cut" {
  var board = Board.new(1, 2400)
  board.add_flaw(1, span(1500, 1600))
  _ = board.cut(1, span(997, 1000))
  board.add_flaw(3, span(0, 50))
  expect board.clear_runs(2) == [span(0, 997)]
  expect board.clear_runs(3) == [span(50, 500), span(600, 1400)]
  expect board.is_clear(3, span(50, 500))
  expect not board.is_clear(3, each(span(49, 500), span(50, 501), span(600, 1401)))
}

test "a piece with a flaw is taken back, and its neighbor isn't" {
  var board = Board.new(1, 2000)
  _ = board.cut(1, span(1000, 1000))
  for number in [2, 3] { board.send(number, :customer(first_line)) }
  board.add_flaw(2, span(999, 1000))
  expect board.parts[2].place == :rack and board.parts[3].place == :customer(first_line)
}
