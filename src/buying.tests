// Looks inside the rehearsals. tests/buying.tests checks the answers by really buying the boards.
import /tests/helpers { limit, next_call, oak, oak_pieces, pieces, place_agreed, yard_with }

test "a revised call is rehearsed as finished after the next, if that loses the stop's position" {
  var yard = yard_with([2400], limit(0))
  place_agreed(edit yard, [oak_pieces(900)])
  _ = yard.place_order([pieces(600, 2)])
  _ = yard.finish(next_call(edit yard).number)
  under_way = next_call(edit yard)
  _ = yard.add_board(oak, 2400)
  var no_watch: Watch? = none
  expect yard.after_finishing(under_way, edit no_watch).map(after => after.stop) == [600, none]
}
