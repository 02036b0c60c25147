// Works out how many boards to buy, by rehearsing the saw's own calls on a copy of the yard.
part of saw

// What to buy can only be asked while at most this many pieces are owed, in all materials.
const most_pieces_to_rehearse = 2000

// Returns how many new boards of this length to buy, so that every piece that's owed in this
// material gets cut, whether it's waiting or on back order. With one fewer, some piece wouldn't be.
// Zero means that the rack is enough. That's if every customer agrees to wait, the boards are all
// taken in before the next call is asked for, and from then on only finished calls are reported.
export fn Yard.boards_to_buy(self, material: Material, length: Int) -> Int fails Problem {
  board = checked_length(length)
  wants = @queue.wants()
  if wants.sum(want => i128(want.count)) > most_pieces_to_rehearse { fail :too_many_pieces }

  // With a board for each piece that would fit on one, the saw can't tell that there are more.
  plenty =
    wants.filter(want => want.material == material and want.length <= board).sum(want => want.count)
  for count in 0..=plenty {
    if is_filled_after_buying(copy self, material, board, count) { return count }
  }

  fail :board_too_short
}

fn is_filled_after_buying(take yard: Yard, material: Material, board: Length, count: Int) -> Bool {
  for number in 1..=yard.queue.orders.size { yard.queue.set_agrees_to_wait(number, true) }
  for _ in 0..count { _ = yard.stock.add(material, board, :new) }
  while yard.queue.wants().any(want => want.material == material) {
    :call(call) = yard.next() else return false
    _ = yard.finish(call.number) catch _ { panic("the newest call can be finished") }
  }

  true
}
