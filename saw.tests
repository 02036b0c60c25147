// Wood, orders, calls and restarts at their plainest. Each larger subject has a file in tests/.
import /tests/helpers {
  describe, describe_call, limit, next_call, oak, oak_pieces, pieces, pine, tag, usual, work,
  yard_with,
}

test "a new board is all remainder" {
  yard = yard_with([2400])
  label = Label { tag: tag(1), material: pine, length: 2400, place: :rack }
  expect yard.rack() == [label] and yard.label(tag(1)) == label
  expect yard.ledger(1)
    == Ledger { original: 2400, pieces: 0, blade_loss: 0, scrap: 0, remainder: 2400 }
}

test "an order can be canceled once" {
  var yard = yard_with([])
  expect yard.place_order([pieces(600)]) == 1
  yard.cancel_order(1)
  expect yard.order(1).is_canceled
  expect yard.cancel_order(1) fails :not_waiting
}

test "numbers that make no sense are refused" {
  expect Yard.new(Settings { ..usual, kerf: -1 }) fails :bad_settings
  expect Yard.new(Settings { ..usual, min_offcut: 0 }) fails :bad_settings
  expect Yard.new(Settings { ..usual, max_overtakes: -1 }) fails :bad_settings

  var yard = yard_with([2400])
  too_low = each(0, -1, Int.min_value())
  expect yard.add_board(oak, too_low) fails :bad_length
  expect yard.place_order([]) fails :empty_order
  expect yard.place_order([pieces(600), pieces(too_low)]) fails :bad_length
  expect yard.place_order([pieces(600, too_low)]) fails :bad_count

  unknown = each(0, 2, Int.min_value(), Int.max_value())
  expect yard.ledger(unknown) fails :unknown_board
  expect yard.label(each(tag(unknown), tag(1, unknown))) fails :unknown_tag
  expect yard.cancel_order(unknown) fails :unknown_order
}

test "long remainders are racked and used, and short ones are scrapped" {
  var yard = yard_with([2400, 2400])
  _ = yard.place_order([pieces(400), pieces(900, 2)])
  expect work(edit yard) == [
    "set and cut 900 from 1.1: 900 to order 1, rack 1497",
    "cut 900 from 1.3: 900 to order 1, rack 594",
    "set and cut 400 from 1.5: 400 to order 1, scrap 191",
  ]
  expect yard.next() == :idle
  expect yard.ledger(1)
    == Ledger { original: 2400, pieces: 2200, blade_loss: 9, scrap: 191, remainder: 0 }
}

fn cut_600_from(length: Int) -> Text {
  var yard = yard_with([length])
  _ = yard.place_order([pieces(600)])
  "{work(edit yard).join("; ")}; lose {yard.ledger(1).blade_loss}"
}

test cut_600_from {
  600 => "hand over 1.1: 600 to order 1; lose 0"
  601 => "set and cut 600 from 1.1: 600 to order 1; lose 1"
  603 => "set and cut 600 from 1.1: 600 to order 1; lose 3"
  604 => "set and cut 600 from 1.1: 600 to order 1, scrap 1; lose 3"
  902 => "set and cut 600 from 1.1: 600 to order 1, scrap 299; lose 3"
  903 => "set and cut 600 from 1.1: 600 to order 1, rack 300; lose 3"
}

test "a call stands while wood and customers arrive, and is finished only once" {
  var yard = yard_with([2400])
  _ = yard.place_order([pieces(600, 2)])
  call = next_call(edit yard)
  _ = yard.add_board(pine, 600)
  _ = yard.place_order([pieces(2400)])
  expect next_call(edit yard) == call
  expect yard.finish(call.number + 1) fails :closed_call
  expect not yard.finish(call.number).completes_order

  second = next_call(edit yard)
  expect yard.finish(call.number) fails :closed_call
  expect yard.finish(second.number).completes_order
}

test "a short remainder is racked for a waiting order, and discarded if that's canceled" {
  var yard = yard_with([1000])
  for length in [800, 150] { _ = yard.place_order([pieces(length)]) }
  expect describe(yard.finish(next_call(edit yard).number)) == "800 to order 1, rack 197"
  yard.cancel_order(2)
  expect work(edit yard) == ["discard 1.3: scrap 197"]
}

test "a cut that was under way when its order was canceled goes on the rack" {
  var yard = yard_with([2400])
  for length in [600, 900] { _ = yard.place_order([pieces(length)]) }
  under_way = next_call(edit yard)
  yard.cancel_order(1)
  revised = next_call(edit yard)
  expect describe(yard.finish(under_way.number)) == "rack 600, rack 1797"
  expect yard.finish(revised.number) fails :closed_call
  expect work(edit yard) == ["set and cut 900 from 1.3: 900 to order 2, rack 894"]
}

test "finishing a revised call closes its replacement, which is called again under a new number" {
  var yard = yard_with([2400])
  _ = yard.add_board(oak, 2400)
  for line in [pieces(900), oak_pieces(600)] { _ = yard.place_order([line]) }
  _ = next_call(edit yard)
  yard.cancel_order(1)
  replacement = next_call(edit yard)
  expect replacement.number == 2 and describe_call(replacement) == "set and cut 600 from 2.1"

  expect describe(yard.finish(1)) == "rack 900, rack 1497"
  expect yard.finish(2) fails :closed_call
  expect yard.ledger(2)
    == Ledger { original: 2400, pieces: 0, blade_loss: 0, scrap: 0, remainder: 2400 }
  again = next_call(edit yard)
  expect again.number == 3 and describe_call(again) == "set and cut 600 from 2.1"
}

test "a short offcut is scrap, but a short whole board is kept" {
  var yard = yard_with([299])
  expect yard.add_offcut(pine, 299).place == :scrap and yard.add_offcut(pine, 300).place == :rack
  expect yard.add_offcut(pine, 0) fails :bad_length
  expect yard.next() == :idle and yard.rack().size == 2
}

test "wood is cut and booked with the largest numbers" {
  most = Int.max_value()
  var yard = yard_with([most, most], Settings { kerf: most, min_offcut: most, max_overtakes: most })
  _ = yard.place_order([pieces(1, most), pieces(most - 1, most)])
  _ = yard.report_flaw(tag(1), 0, most - 1)
  expect work(edit yard).size == 3
  expect yard.ledger(1).blade_loss == most - 1 and yard.ledger(2).pieces == most - 1
}

test "after a revised call, the stop is set again, since it may or may not have been moved" {
  var yard = yard_with([4800], limit(0))
  for length in [600, 900, each(600, 900)] { _ = yard.place_order([pieces(length)]) }
  _ = yard.finish(next_call(edit yard).number)
  expect describe_call(next_call(edit yard)) == "set and cut 900 from 1.3"
  yard.cancel_order(2)
  expect next_call(edit yard).moves_stop
}

test "a restored yard carries on with the same call, but has the stop set again" {
  var yard = yard_with([2400])
  _ = yard.place_order([pieces(600, 2)])
  _ = yard.finish(next_call(edit yard).number)
  call = next_call(edit yard)
  var restored = Yard.restore(yard.save())
  expect not call.moves_stop and next_call(edit restored) == Call { ..call, moves_stop: true }
  expect restored.finish(call.number) == yard.finish(call.number)
  expect restored == Yard { ..yard, stop: none }
}

test "a cut that's made before a restart, and reported after it, doesn't say where the stop is" {
  var yard = yard_with([2400])
  _ = yard.place_order([pieces(600, 2)])
  made = next_call(edit yard)
  var restored = Yard.restore(yard.save())
  if each(false, true) { expect next_call(edit restored).number == made.number }
  _ = restored.finish(made.number)
  expect describe_call(next_call(edit restored)) == "set and cut 600 from 1.3"
}

test "a save that's cut short or damaged is refused" {
  saved = yard_with([2400]).save()
  for at in 0..saved.size {
    expect Yard.restore(saved[..at]) fails :bad_save
    var damaged = copy saved
    damaged[at] ^= 1
    expect Yard.restore(damaged) fails :bad_save
  }
}
