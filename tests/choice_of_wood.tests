// Which board or offcut a piece is cut from. enough_wood.tests and season.tests try larger yards.
import ./helpers {
  describe_call, has_filled, next_call, oak, oak_pieces, pieces, pine, tag, wanted, work, yard_with,
}

test "an offcut is used ahead of a whole board that fits better" {
  var yard = yard_with([1200])
  _ = yard.add_offcut(pine, 1700)
  _ = yard.place_order([pieces(1150)])
  expect work(edit yard) == ["set and cut 1150 from 2.1: 1150 to order 1, rack 547"]
}

test "a split board is used ahead of a whole one that fits better" {
  var yard = yard_with([1200, 2400])
  _ = yard.report_flaw(tag(2), 1700, 1800)
  _ = yard.place_order([pieces(1150)])
  expect work(edit yard) == ["set and cut 1150 from 2.1: 1150 to order 1, rack 1247"]
}

test "one longer board is opened for two orders, and not a shorter one for each" {
  var yard = yard_with([2400, 2400, 3000])
  for length in [1500, 1400] { _ = yard.place_order([pieces(length)]) }
  expect work(edit yard) == [
    "set and cut 1500 from 3.1: 1500 to order 1, rack 1497",
    "set and cut 1400 from 3.3: 1400 to order 2, scrap 94",
  ]
}

test "the tightest board is passed over if that would leave a later order short" {
  var yard = yard_with([1003, 1400])
  for line in [pieces(700), pieces(500, 2), pieces(690)] { _ = yard.place_order([line]) }
  expect next_call(edit yard).wood.tag == tag(2)
  expect work(edit yard).size == 4 and yard.next() == :idle
}

test "when one order must go short anyway, the wood is chosen so that no more do" {
  var yard = yard_with([500, 2000])
  _ = yard.add_offcut(pine, 900)
  for line in [pieces(400), pieces(2000, 2), pieces(900)] { _ = yard.place_order([line]) }
  expect describe_call(next_call(edit yard)) == "set and cut 400 from 1.1"
  expect work(edit yard).size == 3
}

test "a tight run past a split is used, which keeps the long one for a later order" {
  var yard = yard_with([2400])
  _ = yard.report_flaw(tag(1), 1700, 1790)
  for length in [600, 1700] { _ = yard.place_order([pieces(length)]) }
  expect work(edit yard) == [
    "trim 1.1 at 1790: rack 1787, rack 610",
    "set and cut 600 from 1.3: 600 to order 1, scrap 7",
    "set and cut 1700 from 1.2: 1700 to order 2, scrap 84",
  ]
}

test "of two equal runs, the one that needs no trim is used" {
  var yard = yard_with([1000, 1000])
  (near, far) = each((1, 2), (2, 1))
  _ = yard.report_flaw(tag(near), 0, 100)
  _ = yard.report_flaw(tag(far), 900, 1000)
  _ = yard.place_order([pieces(800)])
  expect describe_call(next_call(edit yard)) == "set and cut 800 from {far}.1"
}

test "orders for another material don't sway the choice of wood" {
  var yard = yard_with([1600, 3000])
  _ = yard.add_board(oak, 1400)
  _ = yard.place_order([pieces(1500)])
  _ = yard.place_order([oak_pieces(1400)])
  expect describe_call(next_call(edit yard)) == "set and cut 1500 from 1.1"
}

test "short pieces leave the only long offcut to the piece that needs it" {
  (boards, short) = each((10, pieces(1500, 3)), (3, pieces(1100, 6)))
  var yard = yard_with(List.filled(boards, 2400))
  _ = yard.add_offcut(pine, 4000)
  for line in [short, pieces(3600)] { _ = yard.place_order([line]) }
  expect yard.boards_to_buy(pine, 2400) == 0
  _ = work(edit yard)
  expect has_filled(yard, [1, 2])
}

test "the only long board is kept for a piece that's far back in the queue" {
  var yard = yard_with(List.filled(300, 2400) + [4800])
  for line in [pieces(900, 257), pieces(4800)] { _ = yard.place_order([line]) }
  expect yard.boards_to_buy(pine, 2400) == 0
  _ = work(edit yard)
  expect has_filled(yard, [1, 2])
}

test "the only long board is kept for its piece, even if another line has no wood at all" {
  var yard = yard_with(List.filled(300, 2400) + [4800])
  for line in [pieces(900, 257), pieces(4800), pieces(6000)] { _ = yard.place_order([line]) }
  _ = work(edit yard)
  expect has_filled(yard, [1, 2]) and yard.next() == :needs_wood(wanted(3, pieces(6000)))
}

test "the only long offcut is still used for a short piece, if that leaves enough of it" {
  var yard = yard_with([2400])
  _ = yard.add_offcut(pine, 4503)
  for length in [900, 3600] { _ = yard.place_order([pieces(length)]) }
  expect work(edit yard)
    == ["set and cut 900 from 2.1: 900 to order 1, rack 3600", "hand over 2.3: 3600 to order 2"]
}
