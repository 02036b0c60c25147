// Plays random days against a model of the physical yard, in which wood is a row of cells that's
// really cut up. The model only follows the calls and the labels, and shares no logic with them.
import random

import /saw { Line, Outcome, Settings, Yard }
import /src/board { Ledger, LineId, Place }
import /src/call { Call }
import /src/stock { Label, Tag }

type Cell = clear | flawed
data Stick { material: Int, cells: List<Cell>, place: Place }
data Customer { lines: List<Line>, has_left: Bool = false, times_overtaken: Int = 0 }

type Model {
  settings: Settings,
  yard: Yard,
  rng: random.Rng,
  sticks: Map<Tag, Stick> = Map(),
  board_lengths: Map<Int, Int> = Map(),
  sawdust: Map<Int, Int> = Map(),
  customers: Map<Int, Customer> = Map(),
  // The sawyer doesn't always see that this has been revised.
  under_way: Call? = none,
  stop: Int = 0,
}

fn Model.owed(self, id: LineId) -> Int {
  ordered = @customers[id.order].lines[id.index].count
  ordered - @sticks.count((_, stick) => stick.place == :customer(id))
}

fn Model.waiting_lines(self) -> List<LineId> {
  var ids = List<LineId>()
  for order, customer in @customers {
    for index in 0..customer.lines.size {
      id = LineId { order, index }
      if not customer.has_left and @owed(id) > 0 { ids.push(id) }
    }
  }

  ids
}

fn Model.has_wood_for(self, id: LineId) -> Bool {
  line = @customers[id.order].lines[id.index]
  @sticks.any((_, stick) => {
    stick.place == :rack
      and stick.material == line.material
      and stick.cells.split_where(cell => cell == :flawed).any(run => run.size >= line.length)
  })
}

fn Model.deliver_wood(edit self) {
  (material, length) = (@rng.below(2), 1 + @rng.below(40))
  label = if @rng.below(3) == 0 {
    @yard.add_offcut(material, length)
  } else {
    @yard.add_board(material, length)
  }

  expect not @board_lengths.has(label.tag.board)
  @board_lengths[label.tag.board] = length
  @sawdust[label.tag.board] = 0
  @put_down(label, material, List.filled(length, Cell.clear))
}

fn Model.arrive(edit self) {
  lines = List.filled_by(1 + @rng.below(3), _ => {
    Line { material: @rng.below(2), length: 2 + 2 * @rng.below(6), count: 1 + @rng.below(2) }
  })

  @customers[@yard.place_order(lines)] = Customer { lines }
}

fn Model.leave(edit self) {
  waiting = @waiting_lines()
  id = @rng.choice(waiting) else return
  @yard.cancel_order(id.order)
  @customers[id.order].has_left = true
}

fn Model.find_flaw(edit self, tag: Tag) {
  start = @rng.below(@sticks[tag].cells.size)
  end = min(start + 1 + @rng.below(4), @sticks[tag].cells.size)
  @sticks[tag].cells[start..end].fill(:flawed)
  @sticks[tag].place = @yard.report_flaw(tag, start, end).place
}

fn Model.read_screen(edit self) {
  next = @yard.next()
  @under_way = none
  if next is :call(call) {
    @check_call(call)
    @under_way = call
    if call.moves_stop and call.action is :cut(piece) { @stop = piece.length }
    return
  }

  // The saw stands idle only if there's no wood for anyone whose turn it may be.
  waiting = @waiting_lines()
  expect (next == :idle) == waiting.is_empty()
  for id in waiting.filter(id => @has_wood_for(id)) {
    expect next is :needs_wood(want)
      and want.line.order < id.order
      and waiting.has(want.line)
      and @customers[want.line.order].times_overtaken == @settings.max_overtakes
  }
}

fn Model.check_call(self, call: Call) {
  stick = @sticks[call.wood.tag]
  expect stick.place == :rack
  (start, piece) = match call.action {
    :cut(first) | :hand_over(first) => (0, first)
    :trim(trim) => (trim.mark, trim.piece)
    :discard => return
  }

  expect @waiting_lines().has(piece.line)
  expect not stick.cells[start..start + piece.length].has(:flawed)
}

fn Model.carry_out(edit self) {
  call = @under_way.take() else return
  stick = @sticks[call.wood.tag]
  if stick.place == :scrap {
    expect @yard.finish(call.number) fails :closed_call
    return
  }

  waiting = @waiting_lines().map(id => id.order)
  outcome = @yard.finish(call.number)
  match call.action {
    :cut(_) => @saw_through(call.wood.tag, @stop, outcome)
    :trim(trim) => @saw_through(call.wood.tag, trim.mark - @settings.kerf, outcome)
    :hand_over(_) | :discard => @put_down(outcome.front, stick.material, stick.cells)
  }

  some(:customer(served)) = outcome.front?.place else {
    expect not outcome.completes_order
    return
  }

  expect waiting.has(served.order)
  expect outcome.completes_order == @waiting_lines().all(id => id.order != served.order)
  for order in 1..served.order {
    if waiting.has(order) { @customers[order].times_overtaken += 1 }
  }
}

fn Model.saw_through(edit self, tag: Tag, blade_start: Int, outcome: Outcome) {
  stick = @sticks.swap_remove(tag) else panic("the wood is on the saw")
  var front = List<Cell>(), rest = List<Cell>()
  for at, cell in stick.cells {
    if at < blade_start {
      front.push(cell)
    } else if at < blade_start + @settings.kerf {
      @sawdust[tag.board] += 1
    } else {
      rest.push(cell)
    }
  }

  @put_down(outcome.front, stick.material, front)
  @put_down(outcome.rest, stick.material, rest)
}

fn Model.put_down(edit self, printed: Label?, material: Int, cells: [Cell]) {
  expect (printed is none) == cells.is_empty()
  label = printed else return
  expect label.length == cells.size and label.material == material
  @sticks[label.tag] = Stick { material, cells, place: label.place }
}

fn Model.length_in(self, board: Int, is_counted: fn(Place) -> Bool) -> Int {
  var total = 0
  for tag, stick in @sticks {
    if tag.board == board and is_counted(stick.place) { total += stick.cells.size }
  }

  total
}

fn Model.check_rules(self) {
  for board, original in @board_lengths {
    expect @yard.ledger(board) == Ledger {
      original,
      pieces: @length_in(board, place => place is :customer(_)),
      blade_loss: @sawdust[board],
      scrap: @length_in(board, place => place is :scrap),
      remainder: @length_in(board, place => place is :rack),
    }
  }

  for _, stick in @sticks {
    :customer(id) = stick.place else continue
    line = @customers[id.order].lines[id.index]
    expect not stick.cells.has(:flawed)
    expect stick.material == line.material and stick.cells.size == line.length and @owed(id) >= 0
  }

  for order, customer in @customers {
    expect customer.times_overtaken <= @settings.max_overtakes
    expect @yard.order(order).times_overtaken == customer.times_overtaken
  }

  racked = @sticks.filter((_, stick) => stick.place == :rack).keys()
  expect Set.of(@yard.rack().map(label => label.tag)) == Set.of(racked)
  short = @waiting_lines().filter(id => not @has_wood_for(id))
  expect Set.of(@yard.shortages().map(want => want.line)) == Set.of(short)
}

fn Model.step(edit self) {
  match @rng.below(20) {
    0..=2 => @deliver_wood()
    3..=4 => @arrive()
    5 => if @rng.below(2) == 0 { @leave() } else { @yard = Yard.restore(@yard.save()) }
    6 => {
      tags = @sticks.keys()
      if @rng.choice(tags) is some(tag) { @find_flaw(tag) }
    }
    7..=8 => if @under_way is some(call) { @find_flaw(call.wood.tag) }
    9..=10 => _ = @yard.next()
    11..=12 => @read_screen()
    else => {
      @carry_out()
      @read_screen()
    }
  }
}

type Few = Int where 0 <= it <= 3

test "the rules hold all day" (seed: u32, kerf: Few, fussiness: Few, max_overtakes: Few) {
  set_time_limit(120s)
  settings = Settings { kerf, min_offcut: 1 + 3 * fussiness, max_overtakes }
  var model = Model { settings, yard: Yard.new(settings), rng: random.new(seed) }
  for _ in 0..120 {
    model.step()
    model.check_rules()
  }
}
