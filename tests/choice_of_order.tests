// Whose piece is cut next, and when a line goes ahead to keep the stop where it is.
// going_ahead.tests tries drawn yards.
import /saw { Line }
import /src/board { Ledger }
import ./helpers {
  describe, describe_call, limit, next_call, oak, oak_pieces, pieces, pine, place_agreed, serve_all,
  tag, wanted, work, yard_with,
}

// Returns each piece as order:length, with a star where the stop is set for it.
fn sequence(boards: [Int], orders: [List<Line>], max_overtakes: Int = 2) -> Text {
  var yard = yard_with(boards, limit(max_overtakes)), cuts = List<Text>()
  for lines in orders { _ = yard.place_order(lines) }
  while yard.next() is :call(call) and call.action is :cut(piece) {
    cuts.push("{if call.moves_stop { "*" } else { "" }}{piece.line.order}:{piece.length}")
    _ = yard.finish(call.number)
  }

  cuts.join(" ")
}

test "later orders go ahead to keep the stop where it is, up to the limit" {
  orders = [600, 900, 600, 600, 600].map(length => [pieces(length)].list())
  expect sequence([4800], orders, 0) == "*1:600 *2:900 *3:600 4:600 5:600"
  expect sequence([4800], orders, 2) == "*1:600 3:600 4:600 *2:900 *5:600"
  expect sequence([4800], orders, 3) == "*1:600 3:600 4:600 5:600 *2:900"
}

test "nobody is overtaken for a line that couldn't be completed" {
  expect sequence([4800], [[pieces(600)], [pieces(900)], [pieces(600, 3)]])
    == "*1:600 *2:900 *3:600 3:600 3:600"
}

test "an order ends on the length that the next one needs" {
  expect sequence([4800], [[pieces(900), pieces(600)], [pieces(1000), pieces(900)]], 0)
    == "*1:600 *1:900 2:900 *2:1000"
}

test "a later order doesn't go ahead with wood that an earlier one needs" {
  expect sequence([610, 1000], [[pieces(600)], [pieces(900)], [pieces(600)]]) == "*1:600 *2:900"
}

test "a later order doesn't go ahead with a trim whose blade would spoil an earlier one's wood" {
  var yard = yard_with([603])
  for length in [600, 1700, 600] { _ = yard.place_order([pieces(length)]) }
  _ = yard.finish(next_call(edit yard).number)
  _ = yard.add_board(pine, 2400)
  _ = yard.report_flaw(tag(2), 1700, 1701)
  _ = work(edit yard)
  expect yard.next() == :idle
}

test "an order with no wood is overtaken up to the limit, and then holds up the saw" {
  var yard = yard_with([2400], limit(2))
  _ = yard.place_order([oak_pieces(500)])
  _ = yard.place_order([pieces(600, 3)])
  expect work(edit yard).size == 2
  expect yard.next() is :needs_wood(want) and want.line.order == 1 and want.material == oak

  _ = yard.add_board(oak, 500)
  expect work(edit yard)
    == ["hand over 2.1: 500 to order 1", "cut 600 from 1.5: 600 to order 2, rack 591"]
}

test "a trim doesn't count as overtaking, or move the stop" {
  var yard = yard_with([1400])
  for line in [oak_pieces(900), pieces(600, 2)] { _ = yard.place_order([line]) }
  expect describe(yard.finish(next_call(edit yard).number)) == "600 to order 2, rack 797"
  _ = yard.report_flaw(tag(1, 3), 0, 100)

  trim = next_call(edit yard)
  _ = yard.finish(trim.number)
  expect describe_call(trim) == "trim 1.3 at 100" and yard.order(1).times_overtaken == 1

  cut = next_call(edit yard)
  _ = yard.finish(cut.number)
  expect describe_call(cut) == "cut 600 from 1.5" and yard.order(1).times_overtaken == 2
  expect yard.ledger(1)
    == Ledger { original: 1400, pieces: 1200, blade_loss: 9, scrap: 191, remainder: 0 }
}

test "no line goes ahead for the stop's sake past an order that's short of wood" {
  var yard = yard_with([4800, 4800, 4800])
  _ = yard.place_order([pieces(600), oak_pieces(900)])
  for line in [pieces(1500), pieces(600, 3)] { _ = yard.place_order([line]) }
  expect serve_all(edit yard) == [1, 2, 3, 3]
  expect yard.next() == :needs_wood(wanted(1, oak_pieces(900), index: 1))
  expect yard.order(1).times_overtaken == 3
}

test "a line may go ahead past a back order, even if its own order is short of wood" {
  var yard = yard_with([4800])
  for length in [600, 1500] { _ = yard.place_order([pieces(length)]) }
  place_agreed(edit yard, [oak_pieces(900)])
  _ = yard.place_order([pieces(600), oak_pieces(900)])
  expect serve_all(edit yard) == [1, 4, 2]
}

test "an order behind a shortage starts with the length that the stop is at" {
  var yard = yard_with([4800])
  _ = yard.place_order([pieces(600), oak_pieces(900)])
  _ = serve_all(edit yard)
  _ = yard.place_order([pieces(1500), pieces(600)])
  expect describe_call(next_call(edit yard)) == "cut 600 from 1.3"
}
