// Looks inside the rehearsals. tests/buying.tests checks the answers by really buying the boards.
import /tests/helpers { limit, next_call, oak, oak_pieces, pieces, place_agreed, yard_with }

test "a revised call is rehearsed as finished after the next, if that loses the stop's position" {
  var yard = yard_with([2400], limit(0))
  place_agreed(edit yard, [oak_pieces(900)])
  _ = yard.place_order([pieces(600, 2)])
  _ = yard.finish(next_call(edit yard).number)
  under_way = next_call(edit yard)
  rehearsals = Rehearsal.new(yard, oak, 2400, 1).after_finishing(under_way)
  expect rehearsals.map(after => after.yard.stop) == [600, none]
}
