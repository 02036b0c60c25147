// Works out how many boards to buy, by rehearsing the saw's own calls on a copy of the yard.
part of saw

// What to buy can only be asked while at most this many pieces are owed, in all materials.
const most_pieces_to_rehearse = 2000

// Returns how many new boards of this length to buy, so that every piece that's owed in this
// material gets cut, whether it's waiting or on back order. Zero means that the rack is enough.
// That's if every customer agrees to wait, the boards are all taken in before the next call is
// asked for, and from then on only finished calls are reported. If the delivery revises the call on
// the screen, the count is enough whether or not that's finished. With one fewer, some piece
// would go uncut in at least one of those cases.
export fn Yard.boards_to_buy(self, material: Material, length: Int) -> Int fails Problem {
  claim (fails :bad_length) == (length < 1)

  // **The saw's calls fill the lines with that many boards, and not with one fewer.**
  claim if succeeds {
    result >= 0 and @rehearse(material, length, result).is_filled
  }

  claim if succeeds and result > 0 {
    not @rehearse(material, length, result - 1).is_filled
      and not @rehearse(material, length, 0).is_filled
  }

  board = checked_length(length)

  // `plenty` is a board for each piece that would fit on one. The saw can't tell that from more.
  var owed = 0, plenty = 0
  for want in @queue.wants() {
    if want.count > most_pieces_to_rehearse - owed { fail :too_many_pieces }
    owed += want.count
    if want.material == material and want.length <= board { plenty += want.count }
  }

  fewest = @fewest_boards(material, board) else fail :board_too_short
  if @rehearse(material, board, 0).is_filled { return 0 }

  ample = @rehearse(material, board, plenty)
  if ample.is_filled {
    guess = @with_delivery(material, board, plenty).boards_opened(material, board)
    return @just_enough(material, board, plenty, guess)
  }

  // More boards can lead the saw to spoil long wood on the rack, so a smaller count may still do.
  // Any count that leaves one of the spare boards would go just as `plenty` did. The wood
  // that's reserved for long pieces does depend on the count, but only once no more can go short.
  for count in max(fewest, 1)..=plenty - ample.boards_spare {
    if @rehearse(material, board, count).is_filled {
      return @just_enough(material, board, count, count)
    }
  }

  fail :board_too_short
}

// Given that the rack alone isn't enough and `plenty` of boards are, returns a count that's enough
// where one fewer isn't. That's usually at the guess or beside it.
fn Yard.just_enough(self, material: Material, board: Length, plenty: Size, guess: Count) -> Size {
  proved require not @rehearse(material, board, 0).is_filled
  proved require @rehearse(material, board, plenty).is_filled
  claim result >= 1 and @rehearse(material, board, result).is_filled
  claim not @rehearse(material, board, result - 1).is_filled

  near = min(guess, plenty)
  var short = 0, enough = plenty
  while short + 1 < enough {
    count = [near, near - 1, near + 1].first_where(close => short < close < enough)
      else (short + enough) / 2
    if @rehearse(material, board, count).is_filled { enough = count } else { short = count }
  }

  enough
}

fn Yard.fewest_boards(self, material: Material, board: Length) -> Int? {
  var pieces = List<Length>()
  for want in @queue.wants() {
    if want.material != material { continue }
    for _ in 0..want.count { pieces.push(want.length) }
  }

  clear = @stock.runs()
    .filter_map(run => if run.wood.material == material { run.span.length() } else { none })
  estimate.fewest_boards(pieces, clear, board, @saw.kerf)
}

// What came of buying some boards, and then carrying out the saw's calls.
data Rehearsal {
  is_filled: Bool,
  // How many of the boards weren't wanted by any cut, even one that was only considered.
  boards_spare: Size,
}

// Rehearses each way that the call on the screen could go, until one leaves a piece uncut.
fn Yard.rehearse(self, material: Material, board: Length, count: Size) -> Rehearsal {
  yard = @with_delivery(material, board, count)
  var watch: Watch? = Watch { material, length: board, fewest_left: count }
  var ways = List<Yard>()
  if @open_calls.last() is some(call)
      and yard.is_on_rack(call.wood)
      and not yard.is_still_right(call)
      and not @is_screen_blank() {
    ways = yard.after_finishing(call, edit watch)
  }

  ways.insert(0, yard)
  var is_filled = true
  for way in take ways {
    is_filled = is_filled and way.fills(material, board, edit watch)
  }

  Rehearsal { is_filled, boards_spare: watch?.fewest_left else 0 }
}

// Returns a copy in which every customer agrees to wait, and the boards have come.
fn Yard.with_delivery(self, material: Material, board: Length, count: Size) -> Yard {
  var yard = copy self
  for number in 1..=yard.queue.orders.size { yard.queue.set_agrees_to_wait(number, true) }
  for _ in 0..count { _ = yard.stock.add(material, board, :new) }
  yard
}

// The newest call is no longer on the screen if it was called off with none in its place.
fn Yard.is_screen_blank(self) -> Bool {
  var yard = copy self
  yard.next() is not :call(_)
}

// Returns the yards that could come of finishing a revised call. Asking for the next one first
// makes a difference only if that loses the stop's position.
fn Yard.after_finishing(self, call: Call, edit watch: Watch?) -> List<Yard> {
  var at_once = copy self, after_next = copy self
  _ = after_next.standing_or_chosen_call(edit watch)
  at_once.carry_out(call)
  after_next.carry_out(call)
  if after_next.stop == at_once.stop { [at_once] } else { [at_once, after_next] }
}

// Returns whether the saw's calls cut every piece of this material.
fn Yard.fills(take self, material: Material, board: Length, edit watch: Watch?) -> Bool {
  var yard = self, calls = 0, last_estimate = 0
  while yard.owes_any(material) {
    call = yard.standing_or_chosen_call(edit watch) else return false
    yard.carry_out(call)
    if calls == 0 { yard = yard.without_history() }

    // Stop once the wood that's left can't be enough, or is sure to be. That's slow to tell, so ask
    // less and less often.
    if calls - last_estimate >= calls / 5 {
      if yard.has_wood_for_each(material) { return true }
      if yard.fewest_boards(material, board) != 0 { return false }
      last_estimate = calls
    }

    calls += 1
  }

  true
}

// Returns how many of these boards the saw's calls open.
fn Yard.boards_opened(take self, material: Material, board: Length) -> Count {
  var yard = self, calls = 0, opened = 0
  var no_watch: Watch? = none
  while yard.owes_any(material) and yard.standing_or_chosen_call(edit no_watch) is some(call) {
    wood = call.wood
    if wood.material == material and wood.length == board and yard.stock.is_whole_board(wood.tag) {
      opened += 1
    }

    yard.carry_out(call)
    if calls == 0 { yard = yard.without_history() }
    calls += 1
  }

  opened
}

// Returns whether each piece that's owed has its own board or offcut, which new calls then keep so.
fn Yard.has_wood_for_each(self, material: Material) -> Bool {
  runs = @stock.runs()
  wants = @queue.wants().filter(want => want.material == material)
  reserve.has_wood_for_each(reserve.labels_of(runs, material), wants)
}

fn Yard.carry_out(edit self, call: Call) {
  _ = @finish(call.number) catch _ { panic("an open call whose wood is racked can be finished") }
}

fn Yard.owes_any(self, material: Material) -> Bool {
  @queue.wants().any(want => want.material == material)
}

// Returns a yard that would cut the same pieces from the same wood, and sooner, since it has only
// the open orders and the boards that they could use. Those get new numbers, so no call may be
// open.
fn Yard.without_history(self) -> Yard {
  proved require @open_calls.is_empty()

  var shortest = Map<Material, Length>()
  for want in @queue.wants() {
    edit length = shortest.get_or_insert(want.material, want.length)
    length = min(length, want.length)
  }

  var usable = Set<Int>()
  for run in @stock.runs() {
    if shortest.get(run.wood.material) is some(length) and length <= run.span.length() {
      usable.add(run.wood.tag.board)
    }
  }

  Yard { saw: @saw, queue: @queue.only_open(), stock: @stock.only_racks_of(usable), stop: @stop }
}
