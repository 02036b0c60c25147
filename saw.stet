// Tells a lumberyard's sawyer what to cut next. The counter's program reports wood, orders,
// finished cuts and flaws, shows each call on its screen, and prints the labels.

// A panic would end the counter's program. So would an argument that's outside its type's range,
// which is why the exports take plain numbers, and refuse bad ones with a Problem.
must only panic explicitly

// This file is the interface, with what each function promises. `boards_to_buy` is in src/buying,
// the words that the claims use are in src/terms, and the other parts are private helpers.
part proofs/turns, src/arguments, src/bench, src/buying, src/calling, src/rehearsal, src/terms

import bytes { Bytes }
import crc

import ./src/board { Ledger, LineId, Material }
import ./src/call { Action, Call, Piece }
import ./src/estimate
import ./src/forecast { Saw }
import ./src/planner { Choice }
import ./src/queue { Count, Order, OwedLine, Queue, Want }
import ./src/reach { Reach }
import ./src/reserve
import ./src/span { Distance, Length, Span }
import ./src/stock { Label, Stock, Tag }

// Every length is in one unit of your choosing, such as millimeters or 32nds of an inch.
pub data Settings {
  // What the blade takes from a board in one cut.
  kerf: Int,
  // The shortest clear length that's worth racking for a future order.
  min_offcut: Int,
  // How many pieces may go to later orders while an order waits. With 0, it's first come, first
  // served.
  max_overtakes: Int,
}

// Asks for `count` pieces of one material and length.
pub data Line { material: Material, length: Int, count: Int }

pub type Next =
  | call(Call)
  // There's no wood for any order whose turn it may be. This is the line to find wood for first.
  | needs_wood(Want)
  // No line is waiting, though some may be on back order.
  | idle

// What a finished call left on the bench. Put each label on the end that's toward the stop.
pub data Outcome {
  // The wood on the stop's side of the blade, or all of it if there was no cut.
  front: Label?,
  // The wood on the far side of the blade.
  rest: Label?,
  // Whether `front` is the last piece that its order was owed. An order that still has a line on
  // back order isn't complete.
  completes_order: Bool,
}

// Why a report was refused. A refusal changes nothing.
pub table Problem | description: Str {
  bad_settings    | "kerf and max_overtakes must be at least 0, and min_offcut at least 1"
  bad_length      | "a length must be at least 1"
  bad_count       | "a line must ask for at least one piece"
  bad_flaw        | "a flaw must start before it ends, and lie within the wood"
  empty_order     | "an order must have at least one line"
  unknown_board   | "there is no such board"
  unknown_tag     | "no wood has that tag now"
  unknown_order   | "there is no such order"
  // The order is complete or canceled. The name is kept for C callers, though an order that isn't
  // waiting because its lines are all on back order is still open, and doesn't get this.
  not_waiting     | "that order is already complete or canceled"
  closed_call     | "that call is not open"
  bad_save        | "that is not a saved yard, or it has been damaged"
  board_too_short | "that board is too short, so pieces would go short however many were bought"
  too_many_pieces | "what to buy can't be worked out while over 2,000 pieces are owed"
}

// Returns a message for the screen. There's nothing to free.
export fn Problem.message(self) -> Str { @description }

// One saw, with its wood and its orders.
pub type Yard {
  saw: Saw,
  queue: Queue,
  stock: Stock,
  // Where the length stop is once the newest call has been carried out, or none if we can't know.
  stop: Length? = none,
  // The calls made since one was last finished. The newest is the one on the screen, but the sawyer
  // may have been partway through an older one when it was revised.
  open_calls: List<Call> = [],
  last_call: Size = 0,
  // Whether the blade's width has changed since the newest call was made.
  has_new_blade: Bool = false,
}
  // **A customer gets what they ordered.**
  claim every board in @stock.boards {
    every _, part in board.parts {
      if part.place is :customer(line) {
        @queue.was_ordered(line, board.material, part.span.end - part.span.start)
      }
    }
  }
  // The open calls are the latest ones, so no two have the same number.
  claim every at, call in @open_calls { call.number == @last_call - @open_calls.size + at + 1 }
  // **A cut that's reported twice counts once,** since a call that's closed is never open again.
  claim every method {
    @last_call >= old @last_call
      and every call in @open_calls { call.number > old @last_call or (old @open_calls).has(call) }
  }
  // A call stays open, even if it's revised, until one is finished.
  claim every pub method except [finish] { (old @open_calls).is_prefix_of(@open_calls) }
  claim every pub method except [next] { @last_call == old @last_call }
  // A board's material and original length never change, and a flaw is never forgotten.
  claim every method {
    @stock.boards.size >= old @stock.boards.size and every at, board in old @stock.boards {
      @stock.boards[at].length == board.length
        and @stock.boards[at].material == board.material
        and @stock.boards[at].origin == board.origin
        and every flaw in board.flaws { @stock.boards[at].flaws.has(flaw) }
    }
  }
  // No wood appears unless it's taken in.
  claim every pub method except [add_board, add_offcut] {
    @stock.boards.size == old @stock.boards.size
  }
  // No flaw is made up, which would be a way to waste good wood.
  claim every method except [report_flaw] {
    every at, board in @stock.boards {
      if (old @stock.boards).get(at) is some(was) {
        board.flaws == was.flaws
      } else {
        board.flaws.is_empty()
      }
    }
  }
  // Only `finish` cuts wood.
  claim every pub method except [finish] {
    @stock.has_same_blade_losses(old @stock) and every tag: Tag {
      if (old @stock).part_at(tag) is some(part) { @stock.part_at(tag)?.span == part.span }
    }
  }
  // The settings change only when that's asked for.
  claim every method except [change_settings] {
    @saw == old @saw and @queue.max_overtakes == old @queue.max_overtakes
  }
  // A change of blade is remembered until there's a new call.
  claim every pub method {
    if @last_call == old @last_call {
      @has_new_blade == (old @has_new_blade or @saw.kerf != old @saw.kerf)
    }
  }
  // **Only a call puts the stop somewhere.** A report may come late, so it can't say where that is.
  claim every pub method except [next] { @stop is none or @stop == old @stop }
  // **No order's count ever rises past the limit,** or goes down.
  claim every method {
    @queue.orders.size >= old @queue.orders.size and every at, order in old @queue.orders {
      order.times_overtaken
        <= @queue.orders[at].times_overtaken
        <= max(@queue.max_overtakes, order.times_overtaken)
    }
  }
  // **Wood becomes a customer's only in `finish`,** and nothing else counts as overtaking.
  claim every pub method except [finish] {
    every tag: Tag {
      @stock.owner(tag) is none or @stock.owner(tag) == (old @stock).owner(tag)
    }
  }
  claim every pub method except [finish] {
    every at, order in @queue.orders {
      order.times_overtaken == ((old @queue.orders).get(at)?.times_overtaken else 0)
    }
  }
  // **A customer's piece stays theirs** until a flaw is reported in it.
  claim every pub method except [report_flaw] {
    every tag: Tag {
      (old @stock).owner(tag) is none or @stock.part_at(tag) == (old @stock).part_at(tag)
    }
  }
  // Scrap stays scrap.
  claim every pub method {
    every tag: Tag {
      if (old @stock).part_at(tag)?.place == :scrap { @stock.part_at(tag)?.place == :scrap }
    }
  }
  // **Good wood isn't scrapped.** `finish` has its own claim, since it also carries out discards.
  claim every pub method except [finish] {
    every tag: Tag {
      if @stock.part_at(tag)?.place == :scrap and (old @stock).part_at(tag)?.place != :scrap {
        not @is_useful(tag)
      }
    }
  }
  // **An order gets no more pieces than it asked for,** and is owed all that it lacks. What a line
  // is owed and what it holds start as the count that was ordered, and their sum never changes.
  claim every method {
    every line: LineId {
      if (old @queue).has_line(line) { @owed_and_held(line) == (old self).owed_and_held(line) }
    }
  }
  // No order appears unless it's placed, or is canceled unless that's asked for.
  claim every pub method except [place_order] { @queue.orders.size == old @queue.orders.size }
  claim every pub method except [cancel_order] {
    every at, order in old @queue.orders { @queue.orders[at].is_canceled == order.is_canceled }
  }
  // A new order starts without an agreement to wait, and one lasts until it's withdrawn.
  claim every pub method except [set_agrees_to_wait] {
    every at, order in @queue.orders {
      order.agrees_to_wait == ((old @queue.orders).get(at)?.agrees_to_wait else false)
    }
  }

Yard is Bytes { is_saved = true }

export fn Yard.new(settings: Settings) -> Yard fails Problem {
  claim succeeds == are_sound(settings)
  claim if succeeds { result.has_settings(settings) }
  claim if succeeds {
    result.queue.orders.is_empty() and result.stock.boards.is_empty() and result.stop is none
  }

  (saw, max_overtakes) = checked_settings(settings)
  Yard { saw, queue: Queue.new(max_overtakes), stock: Stock.new() }
}

// Returns the settings that the yard has now.
export fn Yard.settings(self) -> Settings {
  claim @has_settings(result)

  Settings { kerf: @saw.kerf, min_offcut: @saw.min_offcut, max_overtakes: @queue.max_overtakes }
}

// Replaces all three settings. It's harmless to give the same ones again. A cut loses the width
// that's set when it's reported, so report those that were made with the old blade first. If the
// width changes, a trim that's on the screen is revised. Orders keep their counts, and one that's
// at or above the new limit isn't overtaken while it waits.
export fn Yard.change_settings(edit self, settings: Settings) fails Problem {
  claim succeeds == are_sound(settings)
  claim if succeeds { @has_settings(settings) }
  claim if fails or (old self).has_settings(settings) { identical(self, old self) }

  // **No order or label is lost, and no ledger is altered.**
  claim identical(@queue.orders, old @queue.orders) and identical(@stock, old @stock)
  claim @stop == old @stop and @open_calls == old @open_calls

  (saw, max_overtakes) = checked_settings(settings)
  if saw.kerf != @saw.kerf { @has_new_blade = true }
  @saw = saw
  @queue.set_max_overtakes(max_overtakes)
}

// Puts a new board on the rack, and returns its label.
export fn Yard.add_board(edit self, material: Material, length: Int) -> Label fails Problem {
  claim if fails { identical(self, old self) }
  claim succeeds == (length >= 1)
  claim if succeeds { was_taken_in(result, material, length, old @stock, @stock) }
  claim if succeeds { result.place is :rack and @stock.is_as_milled(result.tag) }

  @stock.add(material, checked_length(length), :new)
}

// Takes in an offcut that was cut elsewhere, to be used ahead of whole boards. Its label says
// whether it's worth racking.
export fn Yard.add_offcut(edit self, material: Material, length: Int) -> Label fails Problem {
  claim if fails { identical(self, old self) }
  claim succeeds == (length >= 1)
  claim if succeeds { was_taken_in(result, material, length, old @stock, @stock) }
  claim if succeeds { @is_sorted(result) and not @stock.is_as_milled(result.tag) }

  wood = @stock.add(material, checked_length(length), :leftover)
  @put_away(wood.tag)
}

// Puts an order in the queue, whether or not there's wood for it yet, and returns its number.
export fn Yard.place_order(edit self, lines: [Line]) -> Int fails Problem {
  claim if fails { identical(self, old self) }
  claim succeeds
    == (not lines.is_empty() and lines.all(line => line.length >= 1 and line.count >= 1))
  claim if succeeds {
    result == old @queue.orders.size + 1 and @queue.orders.size == result
  }

  claim if succeeds {
    @queue.orders[result - 1].lines.size == lines.size and not @queue.orders[result - 1].is_canceled
  }

  claim if succeeds {
    every index, line in lines {
      id = LineId { order: result, index }
      @queue.was_ordered(id, line.material, line.length)
        and @queue.owed(id) == line.count
        and @stock.pieces_held(id) == 0
    }
  }

  if lines.is_empty() { fail :empty_order }
  @queue.add(lines.map(checked_line))
}

// Drops what an order is still owed. Pieces that were already cut stay the customer's.
export fn Yard.cancel_order(edit self, number: Int) fails Problem {
  claim if fails { identical(self, old self) }
  claim succeeds == ((old @queue.orders).get(number - 1) is some(order) and is_unfilled(order))
  claim if succeeds {
    every at, order in old @queue.orders {
      @queue.orders[at].is_canceled == (order.is_canceled or at + 1 == number)
    }
  }

  if not @order(number).is_open() { fail :not_waiting }
  @queue.cancel(number)
}

// Records that an order's customer agrees to wait for wood, or withdraws that. It's harmless to
// repeat either. While they agree, each of their lines that has no wood is on back order.
export fn Yard.set_agrees_to_wait(edit self, number: Int, agrees: Bool) fails Problem {
  claim if fails { identical(self, old self) }
  claim succeeds == ((old @queue.orders).get(number - 1) is some(order) and is_unfilled(order))
  claim identical(@stock, old @stock)
  claim if succeeds {
    every at, order in old @queue.orders {
      @queue.orders[at].agrees_to_wait
        == if at + 1 == number { agrees } else { order.agrees_to_wait }
    }
  }

  if not @order(number).is_open() { fail :not_waiting }
  @queue.set_agrees_to_wait(number, agrees)
}

// Says what the sawyer should do now. Ask after every report. The sawyer may already be at work on
// a call, so it stays the same, with the same number, unless a report or a change of settings has
// made it wrong.
export fn Yard.next(edit self) -> Next {
  // `finish` would accept this call.
  claim if result is :call(call) { @open_calls.last() == call and @is_on_rack(call.wood) }

  // The piece lies within the wood.
  claim if result is :call(call) and call.goal() is some((_, span)) { span.end <= call.wood.length }

  // **No call asks for a piece that includes a flaw,** or that isn't owed and in turn. This
  // doesn't rely on the code's own tests.
  claim if result is :call(call) {
    match call.action {
      :cut(piece) | :hand_over(piece) => @is_due(piece, call.wood, 0)
      :trim(trim) => @is_due(trim.piece, call.wood, trim.mark)
      :discard => true
    }
  }

  // **A trim is only called for a flaw,** with its mark at most a blade's width past it. That's
  // so even if the call was first made with another blade.
  claim if result is :call(call) and call.action is :trim(trim) {
    @stock.is_past_flaw(call.wood.tag, trim.mark, @saw.kerf)
  }

  // **A trim never stands through a change of blade.**
  claim if old @has_new_blade and result is :call(call) and call.action is :trim(_) {
    call.number > old @last_call
  }

  // **Orders behind a shortage are served in turn,** since the saw may stop at any time for it.
  claim if @last_call != old @last_call
      and result is :call(call)
      and call.goal() is some((line, _)) {
    not (old self).is_behind_shortage(line.order) or (old self).is_first_with_wood(line.order)
  }

  // **No call discards good wood.**
  claim if result is :call(call) and call.action is :discard { not @is_useful(call.wood.tag) }

  // **The saw never stands idle** while there's wood for an order whose turn it may be.
  claim if result is not :call(_)
      or (@last_call != old @last_call and result is :call(Call { action: :discard, .. })) {
    every line: LineId { not (@is_in_turn(line) and @has_wood_for(line)) }
  }

  claim if result is :idle {
    every line: LineId { not @is_waiting(line) }
  }

  // The saw never asks for wood for a back order.
  claim if result is :needs_wood(want) { @queue.is_owed(want) and @is_waiting(want.line) }

  // **A new cut keeps the stop only if it's sure to be at that length already.**
  claim if @last_call == old @last_call {
    @stop == old @stop and @open_calls == old @open_calls
  } else if result is :call(call) and call.action is :cut(piece) {
    @stop == piece.length and call.moves_stop != (old self).is_stop_surely_at(piece.length)
  } else {
    @stop is none or (old self).is_stop_surely_at(@stop)
  }

  if @standing_call() is some(call) { return :call(call) }
  if @choose() is some(choice) { return :call(@open_call_for(choice)) }

  wants = @queue.wants()
  if @stock.rack().first_where(wood => not @is_worth_racking(wood, wants)) is some(useless) {
    return :call(@open_call(useless, :discard))
  }

  // A customer who agrees to wait has no wood by now, or is behind somebody who doesn't agree.
  pressing = wants.filter(want => not @queue.agrees_to_wait(want.line.order))
  holding_up = pressing.first_where(want => @queue.is_at_limit(want.line.order))
  if (holding_up else pressing.first()) is some(want) { :needs_wood(want) } else { :idle }
}

// Reports that a call was carried out, and returns where the wood goes. That may be a call that has
// since been revised. If so, its piece only goes to the customer if it's still right for them.
export fn Yard.finish(edit self, number: Int) -> Outcome fails Problem {
  claim if fails { identical(self, old self) }
  claim if succeeds { @open_calls.is_empty() and number <= @last_call }
  claim succeeds
    == any call in old @open_calls { call.number == number and (old self).is_on_rack(call.wood) }

  // **A cut loses one blade's width,** just where the call said, and no other wood changes.
  claim if succeeds {
    every call in old @open_calls {
      if call.number == number { was_carried_out(call, @saw.kerf, result, old @stock, @stock) }
    }
  }

  // If this call was revised, the stop may or may not have been set for a newer one.
  claim if succeeds and number != @last_call {
    @stop is none or (old self).is_stop_surely_at(@stop)
  }

  // The labels agree with the records, and only the front can be a customer's.
  claim if succeeds and result.front is some(label) { @stock.label(label.tag) == label }
  claim if succeeds and result.rest is some(label) {
    @stock.label(label.tag) == label and label.place is not :customer(_)
  }

  // **A cut that's still right gives its piece to the customer** whom the call named.
  claim if succeeds {
    every call in old @open_calls {
      if call.number == number {
        (if result.front is some(label) { @stock.owner(label.tag) } else { none })
          == (old self).buyer(call)
      }
    }
  }

  // **Good wood is racked,** unless this was a call to discard it.
  claim if succeeds and result.rest is some(label) { @is_sorted(label) }
  claim if succeeds and result.front is some(label) {
    every call in old @open_calls {
      if call.number == number {
        if call.action is :discard { label.place is :scrap } else { @is_sorted(label) }
      }
    }
  }

  // **An order is overtaken only a set number of times,** since no piece goes uncounted.
  claim if succeeds {
    every tag: Tag {
      @stock.owner(tag) == (old @stock).owner(tag) or result.front?.tag == tag
    }
  }

  claim if succeeds {
    if result.front is some(label) and label.place is :customer(line) {
      (old @stock).owner(label.tag) is none and was_served(line, old self, @queue)
    } else {
      identical(@queue, old @queue)
    }
  }

  claim if succeeds {
    result.completes_order
      == (result.front?.place is some(:customer(line))
        and not is_unfilled(@queue.orders[line.order - 1]))
  }

  call = @open_calls.first_where(open => open.number == number) else fail :closed_call
  if not @is_on_rack(call.wood) { fail :closed_call }

  // The cut changes the rack, so who is waiting is judged first.
  reach = if call.goal() is some((line, _)) { @reach_ahead_of(line) } else { Reach.of([]) }
  if number != @last_call { @stop = @sure_stop() }
  @open_calls.clear()

  (front, rest) = match call.blade(@saw.kerf) {
    some(blade) => @stock.cut(call.wood.tag, blade)
    none => (some(call.wood.tag), none)
  }

  var completes_order = false
  match call.action {
    :cut(piece) | :hand_over(piece) => {
      if front is some(tag) { completes_order = @offer(tag, piece.line, reach) }
    }
    :discard => @stock.scrap(call.wood.tag)
    :trim(_) => {}
  }

  Outcome {
    front: front.map(tag => @put_away(tag)),
    rest: rest.map(tag => @put_away(tag)),
    completes_order,
  }
}

// Reports a split or other flaw from `start` up to `end`, measured from the labeled end, and
// returns where that wood goes now. A customer's piece is taken back, and their order is owed
// another. To write off wood that's lost or warped, report its whole length.
export fn Yard.report_flaw(edit self, tag: Tag, start: Int, end: Int) -> Label fails Problem {
  claim succeeds == ((old @stock).label(tag) is some(found) and 0 <= start < end <= found.length)
  claim if fails { identical(self, old self) }
  claim if succeeds {
    @stock.label(tag) == result and result.place is not :customer(_)
  }

  claim if succeeds and (old @stock).label(tag)?.place is some(:customer(line)) {
    @queue.line(line).owed == (old @queue).line(line).owed + 1
  }

  claim if succeeds {
    if (old @stock).part_at(tag)?.place == :scrap {
      result.place is :scrap
    } else {
      @is_sorted(result)
    }
  }

  // No other wood changes hands or place.
  claim every other: Tag {
    other == tag or @stock.part_at(other) == (old @stock).part_at(other)
  }

  // The board's record has the flaw just where it was reported, and gains no other.
  claim if succeeds {
    offset = (old @stock).boards[tag.board - 1].parts[tag.part].span.start
    any flaw in @stock.boards[tag.board - 1].flaws {
      flaw.start == offset + start and flaw.end == offset + end
    }
  }

  claim if succeeds {
    offset = (old @stock).boards[tag.board - 1].parts[tag.part].span.start
    @stock.boards.size == old @stock.boards.size and every at, board in @stock.boards {
      every flaw in board.flaws {
        (old @stock).boards[at].flaws.has(flaw)
          or (at + 1 == tag.board and flaw.start == offset + start and flaw.end == offset + end)
      }
    }
  }

  wood = @label(tag)
  if not 0 <= start < end <= wood.length { fail :bad_flaw }
  @stock.add_flaw(tag, Span { start, end })
  if wood.place is :customer(line) { @queue.owe_again(line) }
  @put_away(tag)
}

// Returns the waiting lines for which no wood on the rack would give even one piece, so that the
// counter can act before they hold up the saw.
export fn Yard.shortages(self) -> List<Want> {
  claim every line: LineId {
    (any want in result { want.line == line }) == (@is_waiting(line) and not @has_wood_for(line))
  }

  claim every want in result { @queue.is_owed(want) }

  @wants_without_wood().filter(want => not @queue.agrees_to_wait(want.line.order))
}

// Returns the lines that are on back order, by order number and then line.
export fn Yard.back_orders(self) -> List<Want> {
  // **A line is on back order just while its customer agrees and the rack has no wood for it.**
  claim every line: LineId {
    (any want in result { want.line == line }) == @is_on_back_order(line)
  }

  claim every want in result { @queue.is_owed(want) }

  @wants_without_wood()
    .filter(want => @queue.agrees_to_wait(want.line.order))
    .sorted_by(want => (want.line.order, want.line.index))
}

// Returns what an order is still owed, how often it has been overtaken, and whether its customer
// agrees to wait.
export fn Yard.order(self, number: Int) -> Order fails Problem {
  claim succeeds == (1 <= number <= @queue.orders.size)
  claim if succeeds { result == @queue.orders[number - 1] }

  if not @queue.has_order(number) { fail :unknown_order }
  @queue.orders[number - 1]
}

// Returns the boards and offcuts that are on the rack.
export fn Yard.rack(self) -> List<Label> {
  claim every wood in result { @stock.is_described_by(wood) }
  claim every tag: Tag {
    (any wood in result { wood.tag == tag }) == (@stock.part_at(tag)?.place == :rack)
  }

  @stock.rack()
}

// Returns a tag's label as it stands now, for a reprint or a scan.
export fn Yard.label(self, tag: Tag) -> Label fails Problem {
  claim succeeds == (@stock.part_at(tag) is not none)
  claim if succeeds { result.tag == tag and @stock.is_described_by(result) }

  @stock.label(tag) else fail :unknown_tag
}

// Returns where a board's length has gone.
export fn Yard.ledger(self, board: Int) -> Ledger fails Problem {
  claim succeeds == (1 <= board <= @stock.boards.size)
  claim if succeeds {
    result.original == @stock.boards[board - 1].length
      and result.pieces + result.blade_loss + result.scrap + result.remainder == result.original
      and @stock.boards[board - 1].is_booked_in(result)
  }

  if not @stock.has_board(board) { fail :unknown_board }
  @stock.boards[board - 1].ledger()
}

// Returns the whole yard as bytes for you to store, so that the labels on the rack still mean
// something after a restart. Save after `next`, and before you show its call. An older save doesn't
// have that call, and may give its number to a different cut.
export fn Yard.save(self) -> List<u8> {
  claim holds(result, self)

  contents = bytes.encode(self)
  concat([crc.crc32(0, contents).be_bytes(), contents])
}

// Returns a yard as it was saved, with the settings that it had.
export fn Yard.restore(saved: [u8]) -> Yard fails Problem {
  // **A restart loses nothing** but the stop's position, so the other claims carry across it.
  claim every was: Yard {
    if holds(saved, was) {
      succeeds
        and result.stop is none
        and result.saw == was.saw
        and identical(result.queue, was.queue)
        and identical(result.stock, was.stock)
        and result.last_call == was.last_call
        and result.has_new_blade == was.has_new_blade
        and result.open_calls.size == was.open_calls.size
        and every at, call in result.open_calls {
          call.wood == was.open_calls[at].wood and call.action == was.open_calls[at].action
        }
    }
  }

  claim if succeeds {
    every call in result.open_calls { call.moves_stop == (call.action is :cut(_)) }
  }

  proof maps_go_by_entries()
  if saved.size < 4 or saved.be32(0) != crc.crc32(0, saved[4..]) { fail :bad_save }
  var yard = bytes.try_decode<Yard>(saved[4..]) else fail :bad_save

  // Anyone may have moved the stop in the meantime.
  yard.stop = none
  for edit call in yard.open_calls { call.moves_stop = call.action is :cut(_) }
  yard
}
