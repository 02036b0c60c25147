// What becomes of the call, the wood and the order when a flaw is reported.
import /src/board { Ledger }
import ./helpers {
  describe, describe_call, has_filled, next_call, pieces, tag, wanted, work, yard_with,
}

test "a split in the called piece is trimmed off, with the blade in the bad wood" {
  var yard = yard_with([2400])
  _ = yard.place_order([pieces(1200)])
  expect describe_call(next_call(edit yard)) == "set and cut 1200 from 1.1"
  expect yard.report_flaw(tag(1), 500, 620).place == :rack
  expect work(edit yard) == [
    "trim 1.1 at 620: rack 617, rack 1780",
    "set and cut 1200 from 1.3: 1200 to order 1, rack 577",
  ]
}

test "a split that leaves no room moves the call to another board" {
  var yard = yard_with([2000, 2400])
  _ = yard.place_order([pieces(1900)])
  expect next_call(edit yard).wood.tag == tag(1)
  _ = yard.report_flaw(tag(1), 1899, 1900)
  expect work(edit yard) == ["set and cut 1900 from 2.1: 1900 to order 1, rack 497"]
}

test "a split just past the piece leaves the call alone, and spoils the remainder" {
  var yard = yard_with([1500])
  _ = yard.place_order([pieces(1000)])
  call = next_call(edit yard)
  _ = yard.report_flaw(tag(1), 1000, 1201)
  expect next_call(edit yard) == call
  expect describe(yard.finish(call.number)) == "1000 to order 1, scrap 497"
}

test "a split in a finished piece has it cut again, with the stop where it was" {
  var yard = yard_with([2400])
  _ = yard.place_order([pieces(500)])
  _ = work(edit yard)
  for _ in 0..2 { expect yard.report_flaw(tag(1, 2), 240, 260).place == :scrap }
  expect work(edit yard) == ["cut 500 from 1.3: 500 to order 1, rack 1394"]
  expect yard.ledger(1)
    == Ledger { original: 2400, pieces: 500, blade_loss: 6, scrap: 500, remainder: 1394 }
}

test "a flaw in a canceled order's piece has it racked, and not cut again" {
  var yard = yard_with([2400])
  _ = yard.place_order([pieces(900, 2)])
  _ = yard.finish(next_call(edit yard).number)
  yard.cancel_order(1)
  expect yard.report_flaw(tag(1, 2), 0, 100).place == :rack
  expect yard.order(1).is_canceled and yard.next() == :idle
  expect yard.ledger(1)
    == Ledger { original: 2400, pieces: 0, blade_loss: 3, scrap: 0, remainder: 2397 }
}

test "a split that's reported during the cut keeps the piece from the customer" {
  var yard = yard_with([1000, 2400])
  _ = yard.place_order([pieces(900)])
  under_way = next_call(edit yard)
  _ = yard.report_flaw(tag(1), 850, 950)
  expect next_call(edit yard).wood.tag == tag(2)
  expect describe(yard.finish(under_way.number)) == "rack 900, scrap 97"
  expect work(edit yard) == ["set and cut 900 from 2.1: 900 to order 1, rack 1497"]
}

test "wood that's written off closes its call, and shows as a shortage" {
  var yard = yard_with([2400])
  _ = yard.place_order([pieces(900, 2)])
  call = next_call(edit yard)
  expect yard.shortages().is_empty()
  expect yard.report_flaw(tag(1), 0, 2400).place == :scrap
  expect yard.finish(call.number) fails :closed_call

  want = wanted(1, pieces(900, 2))
  expect yard.shortages() == [want] and yard.next() == :needs_wood(want)
}

test "a flaw is refused if it's off the wood, or measured from a label that's out of date" {
  var yard = yard_with([2400])
  (start, end) = each((-1, 5), (5, 5), (6, 5), (2399, 2401), (Int.min_value(), Int.max_value()))
  expect yard.report_flaw(tag(1), start, end) fails :bad_flaw
  _ = yard.place_order([pieces(500)])
  _ = work(edit yard)
  expect yard.report_flaw(tag(1), 0, 5) fails :unknown_tag
}

test "a flaw at the very end may be narrower than the blade" {
  var yard = yard_with([602])
  _ = yard.report_flaw(tag(1), 0, 2)
  _ = yard.place_order([pieces(600)])
  expect work(edit yard) == ["trim 1.1 at 2: rack 600", "hand over 1.2: 600 to order 1"]
}

fn mark_past_crack(width: Int) -> Int {
  var yard = yard_with([2400])
  _ = yard.report_flaw(tag(1), 100, 100 + width)
  _ = yard.place_order([pieces(2000)])
  :trim(trim) = next_call(edit yard).action else panic("expected a trim")
  trim.mark
}

test mark_past_crack {
  1 => 103
  3 => 103
  4 => 104
}

test "a trim at a crack that's narrower than the blade spares the side that's needed" {
  var yard = yard_with([2400])
  crack = each(1700, 699)
  _ = yard.report_flaw(tag(1), crack, crack + 1)
  for length in [600, 1700] { _ = yard.place_order([pieces(length)]) }
  _ = work(edit yard)
  expect yard.next() == :idle
}

test "a later order doesn't get a trim that spoils an earlier one's wood" {
  var yard = yard_with([4807])
  for (start, end) in [(1502, 1505), (3905, 3907)] { _ = yard.report_flaw(tag(1), start, end) }
  for length in [900, 2400, 1200] { _ = yard.place_order([pieces(length)]) }
  _ = work(edit yard)
  expect has_filled(yard, [1, 2]) and yard.next() == :needs_wood(wanted(3, pieces(1200)))
}

test "an order that comes later doesn't cost a passed one its wood beside a narrow flaw" {
  var yard = yard_with([3003, 6007])
  for (board, start, end) in [(1, 2400, 2402), (2, 2402, 2404), (2, 4505, 4506)] {
    _ = yard.report_flaw(tag(board), start, end)
  }

  for line in [pieces(600), pieces(1500), pieces(2100, 2), pieces(600)] {
    _ = yard.place_order([line])
    _ = yard.next()
  }

  for _ in 0..2 { _ = yard.finish(next_call(edit yard).number) }
  _ = yard.next()
  _ = yard.place_order([pieces(1500)])
  _ = work(edit yard)
  expect has_filled(yard, [1, 2, 3, 4])
}
