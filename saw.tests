const pine = 1
const oak = 2
const usual = Settings { kerf: 3, min_offcut: 300, max_overtakes: 2 }

fn yard_with(boards: [Int], settings: Settings = usual) -> Yard {
  var yard = Yard.new(settings)
  for length in boards { _ = yard.add_board(pine, length) }
  yard
}

fn pieces(length: Int, count: Int = 1) -> Line { Line { material: pine, length, count } }

fn tag(board: Int, part: Int = 1) -> Tag { Tag { board, part } }

test "a new board is all remainder" {
  yard = yard_with([2400])
  label = Label { tag: tag(1), material: pine, length: 2400, place: :rack }
  expect yard.rack() == [label] and yard.label(tag(1)) == label
  expect yard.ledger(1)
    == Ledger { original: 2400, pieces: 0, blade_loss: 0, scrap: 0, remainder: 2400 }
}

test "an order can be canceled once" {
  var yard = yard_with([])
  expect yard.place_order([pieces(600)]) == 1
  yard.cancel_order(1)
  expect yard.order(1).is_canceled
  expect yard.cancel_order(1) fails :not_waiting
}

test "numbers that make no sense are refused" {
  expect Yard.new(Settings { ..usual, kerf: -1 }) fails :bad_settings
  expect Yard.new(Settings { ..usual, min_offcut: 0 }) fails :bad_settings
  expect Yard.new(Settings { ..usual, max_overtakes: -1 }) fails :bad_settings

  var yard = yard_with([2400])
  too_low = each(0, -1, Int.min_value())
  expect yard.add_board(oak, too_low) fails :bad_length
  expect yard.place_order([]) fails :empty_order
  expect yard.place_order([pieces(600), pieces(too_low)]) fails :bad_length
  expect yard.place_order([pieces(600, too_low)]) fails :bad_count

  unknown = each(0, 2, Int.min_value(), Int.max_value())
  expect yard.ledger(unknown) fails :unknown_board
  expect yard.label(each(tag(unknown), tag(1, unknown))) fails :unknown_tag
  expect yard.cancel_order(unknown) fails :unknown_order
}
