// Tries out a purchase, by carrying out the saw's own calls on a copy of the yard.
part of saw

// What came of buying some boards, and then carrying out the saw's calls.
data Verdict {
  is_filled: Bool,
  // The most that any of its rehearsals wanted.
  boards_wanted: Count,
}

// Rehearses each thing that the sawyer could do with the call on the screen, until one leaves a
// piece uncut.
fn Yard.rehearse(self, material: Material, board: Length, count: Size) -> Verdict {
  delivered = Rehearsal.new(self, material, board, count)
  var rehearsals = List<Rehearsal>()
  if @call_revised_in(delivered.yard) is some(call) { rehearsals = delivered.after_finishing(call) }
  rehearsals.insert(0, delivered)

  var boards_wanted: Count = 0
  for edit rehearsal in rehearsals {
    is_filled = rehearsal.fills()
    boards_wanted = max(boards_wanted, rehearsal.boards_wanted)
    if not is_filled { return Verdict { is_filled, boards_wanted } }
  }

  Verdict { is_filled: true, boards_wanted }
}

// Returns the call on the screen, if it's no longer right in `later` but can still be finished.
fn Yard.call_revised_in(self, later: Yard) -> Call? {
  call = try @open_calls.last()
  is_revised = later.is_on_rack(call.wood) and not later.is_still_right(call)
  if is_revised and not @is_screen_blank() { call } else { none }
}

// The newest call is no longer on the screen if it was called off with none in its place.
fn Yard.is_screen_blank(self) -> Bool {
  var yard = copy self
  yard.next() is not :call(_)
}

// A copy of the yard in which every customer agrees to wait, and some boards have come.
type Rehearsal {
  yard: Yard,
  // What kind of board was bought.
  material: Material,
  board: Length,
  // How many whole boards of that kind the calls have opened, including any that were on the rack.
  boards_opened: Size = 0,
  // The most that would have been opened, had any one forecast behind those calls come true.
  boards_wanted: Count = 0,
  has_history: Bool = true,
}

fn Rehearsal.new(today: Yard, material: Material, board: Length, count: Size) -> Rehearsal {
  var yard = copy today
  for number in 1..=yard.queue.orders.size { yard.queue.set_agrees_to_wait(number, true) }
  for _ in 0..count { _ = yard.stock.add(material, board, :new) }
  Rehearsal { yard, material, board }
}

// Returns what could come of finishing a revised call. Asking for the next one first makes a
// difference only if that loses the stop's position.
fn Rehearsal.after_finishing(self, call: Call) -> List<Rehearsal> {
  var at_once = copy self, after_next = copy self
  _ = after_next.next_call()
  at_once.finish(call)
  after_next.finish(call)
  if after_next.yard.stop == at_once.yard.stop { [at_once] } else { [at_once, after_next] }
}

// Returns whether the saw's calls cut every piece of the material.
fn Rehearsal.fills(edit self) -> Bool {
  var calls = 0, last_estimate = 0
  while @work_one_call() {
    // Stop once the wood that's left can't be enough, or is sure to be. That's slow to tell, so ask
    // less and less often.
    if calls - last_estimate >= calls / 5 {
      if @yard.has_wood_for_each(@material) { return true }
      if @yard.fewest_boards(@material, @board) != 0 { return false }
      last_estimate = calls
    }

    calls += 1
  }

  not @yard.owes_any(@material)
}

fn Rehearsal.boards_opened_by_end(take self) -> Size {
  while @work_one_call() {}
  @boards_opened
}

// Carries out the next call. Returns false if there's none, or the material's pieces are all cut.
fn Rehearsal.work_one_call(edit self) -> Bool {
  if not @yard.owes_any(@material) { return false }
  @finish(@next_call() else return false)

  // Used boards and old orders slow every call. They can't be dropped until the calls that were
  // open are closed, which the first `finish` does. Too few more pile up to be worth another copy.
  if @has_history {
    @yard = @yard.without_history()
    @has_history = false
  }

  true
}

// Returns the call that `next` would, unless that's a discard.
fn Rehearsal.next_call(edit self) -> Call? {
  if @yard.standing_call() is some(call) { return call }

  choice = try @yard.choose()
  for forecast in choice.forecasts {
    if forecast.way.run.wood.material != @material { continue }
    foreseen = forecast.boards_opened.count(length => length == @board)
    @boards_wanted = max(@boards_wanted, @boards_opened + foreseen)
  }

  @yard.open_call_for(choice)
}

fn Rehearsal.finish(edit self, call: Call) {
  claim @yard.open_calls.is_empty()

  if @yard.is_whole_board_of(@material, @board, call.wood) { @boards_opened += 1 }
  _ = @yard.finish(call.number) catch _ {
    panic("an open call whose wood is racked can be finished")
  }
}

fn Yard.is_whole_board_of(self, material: Material, length: Length, wood: Label) -> Bool {
  wood.material == material and wood.length == length and @stock.is_whole_board(wood.tag)
}

// Returns whether each piece that's owed has its own board or offcut, which new calls then keep so.
fn Yard.has_wood_for_each(self, material: Material) -> Bool {
  runs = @stock.runs()
  wants = @queue.wants().filter(want => want.material == material)
  reserve.has_wood_for_each(reserve.labels_of(runs, material), wants)
}

fn Yard.owes_any(self, material: Material) -> Bool {
  @queue.orders.any(order => {
    not order.is_canceled and order.lines.any(line => line.material == material and line.owed > 0)
  })
}

// Returns a yard that would cut the same pieces from the same wood, and sooner, since it has only
// the open orders and the boards that they could use. Those get new numbers, so no call may be
// open.
fn Yard.without_history(self) -> Yard {
  proved require @open_calls.is_empty()

  var shortest = Map<Material, Length>()
  for want in @queue.wants() {
    edit length = shortest.get_or_insert(want.material, want.length)
    length = min(length, want.length)
  }

  var usable = Set<Int>()
  for run in @stock.runs() {
    if shortest.get(run.wood.material) is some(length) and length <= run.span.length() {
      usable.add(run.wood.tag.board)
    }
  }

  Yard { saw: @saw, queue: @queue.only_open(), stock: @stock.only_racks_of(usable), stop: @stop }
}
