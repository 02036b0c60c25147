// Works out how many boards to buy, by rehearsing the saw's own calls on a copy of the yard.
part of saw

// What to buy can only be asked while at most this many pieces are owed, in all materials.
const most_pieces_to_rehearse = 2000

// A rehearsal ends early once the wood that's left can't be enough. Checking that takes as long as
// several calls.
const calls_per_estimate = 8

// Returns how many new boards of this length to buy, so that every piece that's owed in this
// material gets cut, whether it's waiting or on back order. With one fewer, some piece wouldn't be.
// Zero means that the rack is enough. That's if every customer agrees to wait, the boards are all
// taken in before the next call is asked for, and from then on only finished calls are reported.
export fn Yard.boards_to_buy(self, material: Material, length: Int) -> Int fails Problem {
  board = checked_length(length)
  wants = @queue.wants()
  if wants.sum(want => i128(want.count)) > most_pieces_to_rehearse { fail :too_many_pieces }

  // With a board for each piece that would fit on one, the saw can't tell that there are more.
  plenty =
    wants.filter(want => want.material == material and want.length <= board).sum(want => want.count)
  fewest = @fewest_boards(material, board) else fail :board_too_short
  if @is_enough(material, board, fewest) { return fewest }
  if @is_enough(material, board, plenty) { return @just_enough(material, board, fewest, plenty) }

  // More boards can lead the saw to spoil long wood on the rack, so a smaller count may still do.
  for count in fewest + 1..plenty {
    if @is_enough(material, board, count) { return count }
  }

  fail :board_too_short
}

// Returns a count between these two that's enough, where one fewer isn't. It's usually just above
// the lower one, so the search starts there, in steps that double.
fn Yard.just_enough(self, material: Material, board: Length, low: Int, high: Int) -> Int {
  var short = low, enough = high, step = 1
  while short + 1 < enough {
    step = min(2 * step, (enough - short) / 2)
    if @is_enough(material, board, short + step) { enough = short + step } else { short += step }
  }

  enough
}

fn Yard.fewest_boards(self, material: Material, board: Length) -> Int? {
  wants = @queue.wants().filter(want => want.material == material)
  runs = @stock.runs().filter(run => run.wood.material == material)
  estimate.fewest_boards(wants, runs, board, @saw.kerf)
}

// Returns whether the saw's calls would cut every piece of the material, with this many new boards.
fn Yard.is_enough(self, material: Material, board: Length, count: Int) -> Bool {
  var yard = copy self
  for number in 1..=yard.queue.orders.size { yard.queue.set_agrees_to_wait(number, true) }
  for _ in 0..count { _ = yard.stock.add(material, board, :new) }

  var calls = 0
  while yard.queue.wants().any(want => want.material == material) {
    :call(call) = yard.next() else return false
    _ = yard.finish(call.number) catch _ { panic("the newest call can be finished") }
    if calls % calls_per_estimate == 0 and yard.fewest_boards(material, board) != 0 { return false }
    calls += 1
  }

  true
}
