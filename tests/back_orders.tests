// Agreements to wait, and the lines that go on back order.
import /saw { Yard }
import ./helpers {
  describe, limit, next_call, oak, oak_pieces, pieces, pine, place_agreed, serve_all, tag, wanted,
  work, yard_with,
}

test "an agreement to wait is recorded and withdrawn, and repeating either is harmless" {
  var yard = yard_with([])
  for _ in 0..2 { _ = yard.place_order([pieces(600)]) }
  before = yard.save()
  for _ in 0..2 { yard.set_agrees_to_wait(1, true) }
  expect yard.order(1).agrees_to_wait and not yard.order(2).agrees_to_wait
  expect Yard.restore(yard.save()).order(1).agrees_to_wait
  for _ in 0..2 { yard.set_agrees_to_wait(1, false) }
  expect yard.save() == before
}

test "an agreement can't be changed for an unknown, complete or canceled order" {
  var yard = yard_with([600])
  for _ in 0..2 { _ = yard.place_order([pieces(600)]) }
  _ = work(edit yard)
  yard.cancel_order(2)
  agrees = each(true, false)
  expect yard.set_agrees_to_wait(each(1, 2), agrees) fails :not_waiting
  expect yard.set_agrees_to_wait(each(0, 3, Int.min_value()), agrees) fails :unknown_order
}

test "a back order stops holding up the saw, and has its old place and count when wood comes" {
  var yard = yard_with([4800, 4800, 4800])
  for line in [oak_pieces(900), pieces(600, 2), pieces(900, 4)] { _ = yard.place_order([line]) }
  expect serve_all(edit yard) == [2, 2, 3]
  expect yard.next() == :needs_wood(wanted(1, oak_pieces(900)))
  expect yard.order(1).times_overtaken == 3

  yard.set_agrees_to_wait(1, true)
  expect serve_all(edit yard) == [3, 3, 3] and yard.next() == :idle
  expect yard.shortages().is_empty() and yard.back_orders() == [wanted(1, oak_pieces(900))]
  expect yard.order(1).times_overtaken == 3

  _ = yard.place_order([pieces(600)])
  out_of_turn = next_call(edit yard)
  _ = yard.add_board(oak, 2400)
  revised = next_call(edit yard)
  expect yard.back_orders().is_empty() and revised.number != out_of_turn.number
  outcome = yard.finish(revised.number)
  expect describe(outcome) == "900 to order 1, rack 1497" and outcome.completes_order
  expect serve_all(edit yard) == [4]
}

test "an order's other lines are cut, and it's open until its back order is cut or canceled" {
  var yard = yard_with([2400], limit(0))
  place_agreed(edit yard, [pieces(600), oak_pieces(900)])
  _ = yard.place_order([pieces(500)])
  outcome = yard.finish(next_call(edit yard).number)
  expect describe(outcome) == "600 to order 1, rack 1797" and not outcome.completes_order
  expect serve_all(edit yard) == [2] and yard.order(1).times_overtaken == 0

  yard.set_agrees_to_wait(1, false)
  lacking = wanted(1, oak_pieces(900), index: 1)
  expect yard.shortages() == [lacking] and yard.next() == :needs_wood(lacking)
  yard.set_agrees_to_wait(1, true)
  expect yard.next() == :idle

  yard.cancel_order(1)
  expect yard.back_orders().is_empty()
  expect yard.set_agrees_to_wait(1, true) fails :not_waiting
}

test "a line goes on back order each time that its wood runs out, and stays on across a restart" {
  var yard = yard_with([2400])
  place_agreed(edit yard, [pieces(1000, 10)])
  expect yard.back_orders().is_empty() and serve_all(edit yard).size == 2
  expect yard.back_orders() == [wanted(1, pieces(1000, 8))]

  yard = Yard.restore(yard.save())
  expect yard.back_orders() == [wanted(1, pieces(1000, 8))]
  _ = yard.add_board(pine, 4800)
  expect serve_all(edit yard).size == 4
  expect yard.back_orders() == [wanted(1, pieces(1000, 4))] and yard.next() == :idle
}

test "a short offcut is racked if a back order could use it" {
  var yard = yard_with([])
  place_agreed(edit yard, [pieces(200)])
  expect yard.add_offcut(pine, 150).place == :scrap
  expect yard.back_orders() == [wanted(1, pieces(200))]
  expect yard.add_offcut(pine, 250).place == :rack
  expect work(edit yard) == ["set and cut 200 from 2.1: 200 to order 1, scrap 47"]
}

test "a piece that comes back may be the wood for a back order" {
  var yard = yard_with([2400])
  _ = yard.place_order([pieces(2400)])
  expect work(edit yard) == ["hand over 1.1: 2400 to order 1"]
  place_agreed(edit yard, [pieces(1000)])
  expect yard.back_orders() == [wanted(2, pieces(1000))]

  _ = yard.report_flaw(tag(1), 2300, 2400)
  expect yard.back_orders().is_empty() and yard.shortages() == [wanted(1, pieces(2400))]
  expect work(edit yard) == ["set and cut 1000 from 1.1: 1000 to order 2, rack 1397"]
  expect yard.order(1).times_overtaken == 1
}

test "an agreement outlasts the order's completion, if a piece comes back" {
  var yard = yard_with([600])
  place_agreed(edit yard, [pieces(600)])
  _ = work(edit yard)
  _ = yard.report_flaw(tag(1), 0, 600)
  expect yard.back_orders() == [wanted(1, pieces(600))] and yard.next() == :idle
}

test "a cut that's under way when a back order's wood comes is counted, or else goes on the rack" {
  max_overtakes = each(0, 1)
  var yard = yard_with([2400], limit(max_overtakes))
  place_agreed(edit yard, [oak_pieces(900)])
  _ = yard.place_order([pieces(2000)])
  under_way = next_call(edit yard)
  _ = yard.add_board(oak, 900)
  expect describe(yard.finish(under_way.number))
    == if max_overtakes == 0 { "rack 2000, rack 397" } else { "2000 to order 2, rack 397" }
  expect yard.order(1).times_overtaken == max_overtakes
}

test "a cut that takes the last wood for an order still counts against it" {
  var yard = yard_with([2400, 2400])
  place_agreed(edit yard, [pieces(2000)])
  _ = yard.place_order([pieces(600)])
  _ = yard.finish(next_call(edit yard).number)
  expect next_call(edit yard).wood.tag == tag(2)

  // Order 1's piece comes back while the only long board is on the saw for order 2.
  _ = yard.report_flaw(tag(1, 2), 0, 2000)
  expect describe(yard.finish(next_call(edit yard).number)) == "600 to order 2, rack 1797"
  expect yard.order(1).times_overtaken == 1 and yard.back_orders() == [wanted(1, pieces(2000))]
}

test "back orders are listed by order and then line, whatever their lengths" {
  var yard = yard_with([])
  place_agreed(edit yard, [pieces(500), oak_pieces(900, 2)])
  _ = yard.place_order([pieces(700)])
  place_agreed(edit yard, [pieces(2000)])
  expect yard.back_orders()
    == [wanted(1, pieces(500)), wanted(1, oak_pieces(900, 2), index: 1), wanted(3, pieces(2000))]
  expect yard.next() == :needs_wood(wanted(2, pieces(700)))
}
