// The terms in which the yard's claims are written. Don't have them call the code that they judge,
// or one slip would change both.
part of saw

spec fn are_sound(settings: Settings) -> Bool {
  settings.kerf >= 0 and settings.min_offcut >= 1 and settings.max_overtakes >= 0
}

spec fn Yard.has_settings(self, settings: Settings) -> Bool {
  @saw.kerf == settings.kerf
    and @saw.min_offcut == settings.min_offcut
    and @queue.max_overtakes == settings.max_overtakes
}

spec fn is_unfilled(order: Order) -> Bool {
  not order.is_canceled and any line in order.lines { line.owed > 0 }
}

spec fn Yard.is_on_back_order(self, line: LineId) -> Bool {
  @queue.is_owed_to(line)
    and @queue.orders[line.order - 1].agrees_to_wait
    and not @has_wood_for(line)
}

spec fn Yard.is_waiting(self, line: LineId) -> Bool {
  @queue.is_owed_to(line) and not @is_on_back_order(line)
}

spec fn Yard.has_waiting_line(self, order: Int) -> Bool {
  opaque
  @queue.orders.get(order - 1) is some(found)
    and any index in 0..found.lines.size { @is_waiting(LineId { order, index }) }
}

// The line is owed pieces, and no earlier order that has a waiting line has reached the limit.
spec fn Yard.is_in_turn(self, line: LineId) -> Bool {
  @queue.is_owed_to(line) and every at, earlier in @queue.orders[..line.order - 1] {
    not @has_waiting_line(at + 1) or earlier.times_overtaken < @queue.max_overtakes
  }
}

spec fn Yard.is_behind_shortage(self, order: Int) -> Bool {
  any line: LineId {
    line.order < order and @is_waiting(line) and not @has_wood_for(line)
  }
}

spec fn Yard.is_first_with_wood(self, order: Int) -> Bool {
  every line: LineId { line.order >= order or not @has_wood_for(line) }
}

// This reach says rightly whether there's wood for each line that's owed pieces.
spec fn Yard.has_reach(self, reach: Reach) -> Bool {
  every line: LineId {
    if @queue.is_owed_to(line) {
      reach.covers(@queue.line(line).material, @queue.line(line).length) == @has_wood_for(line)
    }
  }
}

// This reach tells rightly which of the orders ahead of the line are waiting.
spec fn Yard.is_judged_by(self, line: LineId, reach: Reach) -> Bool {
  every at, order in @queue.orders {
    if at + 1 < line.order { order.is_waiting(reach) == @has_waiting_line(at + 1) }
  }
}

spec fn misses_flaws(stock: Stock, tag: Tag, from_label: Int, length: Int) -> Bool {
  board = stock.boards.get(tag.board - 1) else return false
  part = board.parts.get(tag.part) else return false
  start = part.span.start + from_label
  every flaw in board.flaws { flaw.end <= start or start + length <= flaw.start }
}

// The piece is what its line ordered, it may be that order's turn, and the wood is clear there.
spec fn Yard.is_due(self, piece: Piece, wood: Label, from_label: Int) -> Bool {
  @is_in_turn(piece.line)
    and @queue.was_ordered(piece.line, wood.material, piece.length)
    and misses_flaws(@stock, wood.tag, from_label, piece.length)
}

spec fn Yard.would_do_for(self, tag: Tag, line: LineId) -> Bool {
  @queue.is_owed_to(line)
    and @stock.has_clear(tag, @queue.orders[line.order - 1].lines[line.index].length)
    and @stock.boards[tag.board - 1].material
      == @queue.orders[line.order - 1].lines[line.index].material
}

spec fn Yard.has_wood_for(self, line: LineId) -> Bool {
  any tag: Tag {
    @stock.part_at(tag)?.place == :rack and @would_do_for(tag, line)
  }
}

// The wood is a whole board, or has a clear stretch that's long enough to rack, or one that would
// do for a line that's owed pieces.
spec fn Yard.is_useful(self, tag: Tag) -> Bool {
  opaque
  @stock.is_as_milled(tag)
    or @stock.has_clear(tag, @saw.min_offcut)
    or any line: LineId { @would_do_for(tag, line) }
}

// Wood that isn't a customer's goes on the rack if it's useful, and in the scrap bin if it isn't.
spec fn Yard.is_sorted(self, wood: Label) -> Bool {
  wood.place is :customer(_) or (wood.place is :rack) == @is_useful(wood.tag)
}

spec fn Yard.owed_and_held(self, line: LineId) -> Int {
  @queue.owed(line) + @stock.pieces_held(line)
}

// A call set the stop to this length and was finished, and no call since has asked to move it.
spec fn Yard.is_stop_surely_at(self, length: Length?) -> Bool {
  @stop == length and every call in @open_calls { not call.moves_stop }
}

// Who should get the front of this call's wood, if it were finished now.
spec fn Yard.buyer(self, call: Call) -> LineId? {
  match call.action {
    :cut(piece) | :hand_over(piece) if @is_due(piece, call.wood, 0) => piece.line
    else => none
  }
}

// There's one more board, and all of it is under this label.
spec fn was_taken_in(wood: Label, material: Material, length: Int, was: Stock, now: Stock) -> Bool {
  now.boards.size == was.boards.size + 1
    and wood.tag.board == now.boards.size
    and now.is_described_by(wood)
    and wood.material == material
    and wood.length == length
    and now.boards[was.boards.size].length == length
}

// The blade went through where the call said, if it was a cut or a trim, and no other wood changed.
spec fn was_carried_out(call: Call, kerf: Int, outcome: Outcome, was: Stock, now: Stock) -> Bool {
  (tag, front, rest) = (call.wood.tag, outcome.front?.tag, outcome.rest?.tag)
  has_left_others = every other: Tag {
    other == tag
      or (was.part_at(other) is none and (front == other or rest == other))
      or now.part_at(other) == was.part_at(other)
  }

  has_left_others and match call.action {
    :cut(piece) =>
      now.was_sawn(was, tag, piece.length, min(piece.length + kerf, call.wood.length), front, rest)
    :trim(trim) => now.was_sawn(was, tag, max(trim.mark - kerf, 0), trim.mark, front, rest)
    :hand_over(_) | :discard => front == tag and rest is none and now.only_moved(tag, was)
  }
}

// The line is owed one piece fewer, each earlier order that had a waiting line is overtaken once
// more, and no other order is.
spec fn was_served(line: LineId, was: Yard, now: Queue) -> Bool {
  was.queue.has_line(line)
    and now.has_line(line)
    and now.line(line).owed == was.queue.line(line).owed - 1
    and now.orders.size == was.queue.orders.size
    and every at, order in was.queue.orders {
      is_overtaken = at + 1 < line.order and was.has_waiting_line(at + 1)
      now.orders[at].times_overtaken == order.times_overtaken + Int(is_overtaken)
    }
}

// These are the bytes that this yard is saved as.
spec fn holds(saved: [u8], yard: Yard) -> Bool {
  saved.size >= 4 and saved.be32(0) == crc.crc32(0, saved[4..]) and bytes.spells(saved[4..], yard)
}
