// Decides what can be cut now: whether the call on the screen still stands, what the next one is,
// and which lines have no wood.
part of saw

// Returns the call on the screen, if it's still right.
inline fn Yard.standing_call(self) -> Call? {
  call = try @open_calls.last()
  if @is_still_right(call) { call } else { none }
}

fn Yard.is_still_right(self, call: Call) -> Bool {
  if not @is_on_rack(call.wood) { return false }

  // A mark is worked out for one blade. An earlier release's save doesn't say whether that has
  // changed, but the mark may show it.
  if call.action is :trim(trim)
      and (@has_new_blade or not @stock.has_flaw_near(call.wood.tag, trim.mark, @saw.kerf)) {
    return false
  }

  match call.goal() {
    some((line, span)) => @may_give(call.wood, span, line, @reach_ahead_of(line))
    none => not @is_worth_racking(call.wood, @queue.wants())
  }
}

fn Yard.is_on_rack(self, wood: Label) -> Bool {
  claim result == (wood.place is :rack and @stock.is_described_by(wood))

  wood.place is :rack and @stock.label(wood.tag) == wood
}

// Returns whether this span of wood is what the line ordered, and it may be that order's turn.
fn Yard.may_give(self, wood: Label, span: Span, line: LineId, reach: Reach) -> Bool {
  @queue.may_serve(line, reach)
    and @queue.line(line).material == wood.material
    and @queue.line(line).length == span.length()
    and @stock.is_clear(wood.tag, span)
}

// Returns the reach by which to judge the orders ahead of this line. It only matters to a customer
// who agrees to wait, so the rack isn't searched unless there is one.
fn Yard.reach_ahead_of(self, line: LineId) -> Reach {
  claim if @queue.has_line(line) { @is_judged_by(line, result) }
  claim @queue.may_serve(line, result) == @is_in_turn(line)

  is_needed = @queue.has_line(line)
    and @queue.orders[..line.order - 1].any(order => order.agrees_to_wait and order.is_open())
  reach = if is_needed { Reach.of(@stock.runs()) } else { Reach.of([]) }
  prove if is_needed { @has_reach(reach) }
  proof orders_wait_by_reach(self, reach)

  reach
}

fn Yard.choose(self) -> Choice? {
  claim if result is some(Choice { want, run, .. }) {
    @is_in_turn(want.line)
      and @queue.was_ordered(want.line, run.wood.material, want.length)
      and @is_on_rack(run.wood)
      and @stock.is_clear(run.wood.tag, run.span)
      and want.length <= run.span.length()
  }

  claim if result is some(Choice { run, .. }) and run.span.start > 0 {
    @stock.is_past_flaw(run.wood.tag, run.span.start, @saw.kerf)
  }

  claim if result is some(Choice { want, .. }) {
    not @is_behind_shortage(want.line.order) or @is_first_with_wood(want.line.order)
  }

  claim if result is none {
    every line: LineId { not (@is_in_turn(line) and @has_wood_for(line)) }
  }

  claim if result is none and @queue.do_all_agree() {
    every line: LineId { not @is_waiting(line) }
  }

  runs = @stock.runs()
  reach = Reach.of(runs)
  prove @has_reach(reach)
  proof orders_wait_by_reach(self, reach)

  // The planner asks the queue whose turn it may be, and that's the same as going by the records.
  prove every line: LineId { @queue.may_serve(line, reach) == @is_in_turn(line) } by {
    turn_by_reach(self, line, reach)
  }

  planner.choose(@saw, @queue, runs, reach, @sure_stop())
}

inline fn Yard.open_call_for(edit self, choice: Choice) -> Call {
  proved require choice.want.length <= choice.run.span.length()
  proved require choice.run.span.end <= choice.run.wood.length

  piece = Piece { line: choice.want.line, length: choice.want.length }
  @open_call(choice.run.wood, Action.toward(piece, choice.run.wood, choice.run.span.start))
}

fn Yard.open_call(edit self, wood: Label, action: Action) -> Call {
  proved require action.fits(wood.length)
  claim every order: Int {
    @has_waiting_line(order) == (old self).has_waiting_line(order)
  }

  claim every tag: Tag { @is_useful(tag) == (old self).is_useful(tag) }

  before = @sure_stop()
  @stop = if action is :cut(piece) { piece.length } else { before }
  @last_call += 1
  @has_new_blade = false
  call = Call { number: @last_call, wood, action, moves_stop: @stop != before }
  @open_calls.push(call)
  call
}

// Returns where the stop is, whether or not the sawyer has begun any of the open calls.
fn Yard.sure_stop(self) -> Length? {
  if @open_calls.any(call => call.moves_stop) { none } else { @stop }
}

fn Yard.wants_without_wood(self) -> List<Want> {
  claim every line: LineId {
    (any want in result { want.line == line })
      == (@queue.is_owed_to(line) and not @has_wood_for(line))
  }

  claim every want in result { @queue.is_owed(want) }

  reach = Reach.of(@stock.runs())
  @queue.wants().filter(want => not reach.covers(want.material, want.length))
}
