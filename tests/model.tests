// Plays random days against a model of the physical yard, in which wood is a row of cells that's
// really cut up. The model only follows the calls and the labels, and shares no logic with them.
import random

import /saw { Line, Outcome, Problem, Settings, Yard }
import /src/board { Ledger, LineId, Place }
import /src/call { Call }
import /src/queue { Want }
import /src/stock { Label, Tag }

type Cell = clear | flawed
data Stick { material: Int, cells: List<Cell>, place: Place, is_whole: Bool = false }

data Customer {
  lines: List<Line>,
  has_left: Bool = false,
  agrees_to_wait: Bool = false,
  times_overtaken: Int = 0,
}

type Model {
  settings: Settings,
  yard: Yard,
  rng: random.Rng,
  sticks: Map<Tag, Stick> = Map(),
  cut_up: Set<Tag> = Set(),
  board_lengths: Map<Int, Int> = Map(),
  sawdust: Map<Int, Int> = Map(),
  customers: Map<Int, Customer> = Map(),
  // The newest call, until one is finished.
  on_screen: Call? = none,
  // The newest trim that was on the screen when the blade's width changed.
  outdated_trim: Int? = none,
  // The sawyer doesn't always see that this has been revised.
  under_way: Call? = none,
  stop: Int = 0,
  // Where the stop was for the call under way. Its cut may be made long before it's reported.
  stop_used: Int = 0,
}

fn Model.owed(self, id: LineId) -> Int {
  @line(id).count - @sticks.count((_, stick) => stick.place == :customer(id))
}

fn Model.owed_lines(self) -> List<LineId> {
  var ids = List<LineId>()
  for order, customer in @customers {
    for index in 0..customer.lines.size {
      id = LineId { order, index }
      if not customer.has_left and @owed(id) > 0 { ids.push(id) }
    }
  }

  ids
}

fn Model.is_on_back_order(self, id: LineId) -> Bool {
  @customers[id.order].agrees_to_wait and not @has_wood_for(id)
}

fn Model.waiting_lines(self) -> List<LineId> {
  @owed_lines().filter(id => not @is_on_back_order(id))
}

fn Model.line(self, id: LineId) -> Line { @customers[id.order].lines[id.index] }

fn Model.is_in_turn(self, id: LineId) -> Bool {
  waiting = @waiting_lines()
  waiting.has(id) and waiting.all(other => {
    other.order >= id.order or @customers[other.order].times_overtaken < @settings.max_overtakes
  })
}

fn Stick.has_clear(self, length: Int) -> Bool {
  @cells.split_where(cell => cell == :flawed).any(run => run.size >= length)
}

fn Stick.would_do_for(self, line: Line) -> Bool {
  @material == line.material and @has_clear(line.length)
}

fn Model.has_wood_for(self, id: LineId) -> Bool {
  @sticks.any((_, stick) => stick.place == :rack and stick.would_do_for(@line(id)))
}

// Returns whether the rack has a separate stick for each piece that these lines are owed.
fn Model.has_stick_for_each(self, ids: [LineId]) -> Bool {
  ids.all(id => {
    line = @line(id)
    pieces = ids.filter(other => @line(other).length >= line.length).sum(other => @owed(other))
    pieces <= @sticks.count((_, stick) => stick.place == :rack and stick.would_do_for(line))
  })
}

// If each waiting piece of its material has a stick of its own, a new call leaves it so.
fn Model.check_leaves_wood(self, call: Call) {
  waiting = @waiting_lines().filter(id => @line(id).material == call.wood.material)
  if not @has_stick_for_each(waiting) { return }

  var after = Model { ..self, under_way: call }
  if call.action is :cut(piece) { after.stop_used = piece.length }
  after.carry_out()
  expect after.has_stick_for_each(waiting)
}

fn Model.is_useful(self, stick: Stick) -> Bool {
  stick.is_whole
    or stick.has_clear(@settings.min_offcut)
    or @owed_lines().any(id => stick.would_do_for(@line(id)))
}

// Checks where a label has just sent wood that isn't a customer's.
fn Model.check_sorted(self, tag: Tag) {
  expect @sticks[tag].place == if @is_useful(@sticks[tag]) { :rack } else { :scrap }
}

fn Model.deliver_wood(edit self) {
  (material, length) = (@rng.below(2), 1 + @rng.below(40))
  is_whole = @rng.below(3) != 0
  label = if is_whole {
    @yard.add_board(material, length)
  } else {
    @yard.add_offcut(material, length)
  }

  expect not @board_lengths.has(label.tag.board)
  @board_lengths[label.tag.board] = length
  @sawdust[label.tag.board] = 0
  @put_down(label, material, List.filled(length, Cell.clear), is_whole)
  @check_sorted(label.tag)
}

fn Model.arrive(edit self) {
  lines = List.filled_by(1 + @rng.below(3), _ => {
    Line { material: @rng.below(2), length: 2 + 2 * @rng.below(6), count: 1 + @rng.below(2) }
  })

  @customers[@yard.place_order(lines)] = Customer { lines }
}

fn Model.leave(edit self) {
  owed = @owed_lines()
  id = @rng.choice(owed) else return
  @yard.cancel_order(id.order)
  @customers[id.order].has_left = true
}

fn Model.change_mind(edit self) {
  owed = @owed_lines()
  id = @rng.choice(owed) else return
  agrees = @rng.below(4) != 0
  @yard.set_agrees_to_wait(id.order, agrees)
  @customers[id.order].agrees_to_wait = agrees
}

// Each setting is drawn afresh or left as it was. The wood and the customers aren't touched.
fn Model.change_settings(edit self) {
  old_kerf = @settings.kerf
  if @rng.below(2) == 0 { @settings.kerf = @rng.below(5) }
  if @settings.kerf != old_kerf and @on_screen is some(call) and call.action is :trim(_) {
    @outdated_trim = call.number
  }

  if @rng.below(2) == 0 { @settings.min_offcut = 1 + @rng.below(12) }
  if @rng.below(2) == 0 { @settings.max_overtakes = @rng.below(4) }
  @yard.change_settings(@settings)
  for tag, stick in @sticks {
    expect @yard.label(tag)
      == Label { tag, material: stick.material, length: stick.cells.size, place: stick.place }
  }
}

fn Model.find_flaw(edit self, tag: Tag) {
  start = @rng.below(@sticks[tag].cells.size)
  end = min(start + 1 + @rng.below(4), @sticks[tag].cells.size)
  @sticks[tag].cells[start..end].fill(:flawed)
  @sticks[tag].is_whole = false
  was_scrap = @sticks[tag].place == :scrap
  @sticks[tag].place = @yard.report_flaw(tag, start, end).place
  if was_scrap { expect @sticks[tag].place == :scrap } else { @check_sorted(tag) }
}

// Somebody moves the stop while the counter is off.
fn Model.restart(edit self) {
  @yard = Yard.restore(@yard.save())
  @stop = 1 + @rng.below(12)
  if edit @on_screen is some(call) { call.moves_stop = call.action is :cut(_) }
}

fn Model.read_screen(edit self) {
  @under_way = @refresh_screen()
  if @under_way is some(call) and call.moves_stop and call.action is :cut(piece) {
    @stop = piece.length
  }

  @stop_used = @stop
}

fn Model.refresh_screen(edit self) -> Call? {
  next = @yard.next()
  if @on_screen is some(standing) and @is_right(standing) {
    expect next == :call(standing)
    return standing
  }

  waiting = @waiting_lines()
  could_cut = waiting.any(id => @is_in_turn(id) and @has_wood_for(id))
  if next is :call(call) {
    expect @is_right(call) and (call.action == :discard) != could_cut
    @check_leaves_wood(call)

    // Behind an order that's short of wood, nobody who has wood is passed.
    if call.goal() is some((line, _)) {
      ahead = waiting.filter(id => id.order < line.order)
      expect ahead.all(id => @has_wood_for(id)) or not ahead.any(id => @has_wood_for(id))
    }

    @on_screen = call
    return call
  }

  // The saw stands idle only if there's no wood for anyone whose turn it may be.
  expect not could_cut and (next == :idle) == waiting.is_empty()
  for id in waiting.filter(id => @has_wood_for(id)) {
    expect next is :needs_wood(want)
      and want.line.order < id.order
      and @customers[want.line.order].times_overtaken >= @settings.max_overtakes
  }

  if next is :needs_wood(want) {
    expect waiting.has(want.line) and not @has_wood_for(want.line)
  }

  expect @sticks.all((_, stick) => stick.place != :rack or @is_useful(stick))
  none
}

fn Model.is_right(self, call: Call) -> Bool {
  stick = @sticks[call.wood.tag]
  if stick.place != :rack or call.number == @outdated_trim { return false }
  (start, piece) = match call.action {
    :cut(first) | :hand_over(first) => (0, first)
    :trim(trim) => (trim.mark, trim.piece)
    :discard => return not @is_useful(stick)
  }

  // A flaw ends at a trim's mark, or at most a blade's width before it.
  if call.action is :trim(_)
      and not stick.cells[..start].last_items(@settings.kerf + 1).has(:flawed) {
    return false
  }

  @is_in_turn(piece.line) and not stick.cells[start..start + piece.length].has(:flawed)
}

fn Model.carry_out(edit self) {
  call = @under_way.take() else return
  stick = @sticks[call.wood.tag]
  if stick.place == :scrap {
    expect @yard.finish(call.number) fails :closed_call
    return
  }

  waiting = @waiting_lines().map(id => id.order)
  buyer: LineId? = match call.action {
    :cut(piece) | :hand_over(piece) if @is_right(call) => piece.line
    else => none
  }

  outcome = @yard.finish(call.number)
  expect @yard.finish(call.number) fails :closed_call
  @on_screen = none
  match call.action {
    :cut(_) => @saw_through(call.wood.tag, @stop_used, outcome)
    :trim(trim) => @saw_through(call.wood.tag, trim.mark - @settings.kerf, outcome)
    :hand_over(_) | :discard =>
      @put_down(outcome.front, stick.material, stick.cells, stick.is_whole)
  }

  if outcome.rest is some(rest) { @check_sorted(rest.tag) }
  served = buyer else {
    expect not outcome.completes_order
    front = outcome.front else return
    if call.action == :discard { expect front.place == :scrap } else { @check_sorted(front.tag) }
    return
  }

  expect outcome.front?.place == :customer(served)
  expect outcome.completes_order == @owed_lines().all(id => id.order != served.order)
  for order in 1..served.order {
    if not waiting.has(order) { continue }
    @customers[order].times_overtaken += 1
    expect @customers[order].times_overtaken <= @settings.max_overtakes
  }
}

fn Model.saw_through(edit self, tag: Tag, blade_start: Int, outcome: Outcome) {
  stick = @sticks.swap_remove(tag) else panic("the wood is on the saw")
  @cut_up.add(tag)
  var front = List<Cell>(), rest = List<Cell>()
  for at, cell in stick.cells {
    if at < blade_start {
      front.push(cell)
    } else if at < blade_start + @settings.kerf {
      @sawdust[tag.board] += 1
    } else {
      rest.push(cell)
    }
  }

  @put_down(outcome.front, stick.material, front)
  @put_down(outcome.rest, stick.material, rest)
}

fn Model.put_down(
  edit self,
  printed: Label?,
  material: Int,
  cells: [Cell],
  is_whole: Bool = false,
) {
  expect (printed is none) == cells.is_empty()
  label = printed else return
  expect label.length == cells.size and label.material == material
  @sticks[label.tag] = Stick { material, cells, place: label.place, is_whole }
}

fn Model.length_in(self, board: Int, is_counted: fn(Place) -> Bool) -> Int {
  var total = 0
  for tag, stick in @sticks {
    if tag.board == board and is_counted(stick.place) { total += stick.cells.size }
  }

  total
}

fn Model.check_rules(self) {
  expect @yard.settings() == @settings
  for board, original in @board_lengths {
    expect @yard.ledger(board) == Ledger {
      original,
      pieces: @length_in(board, place => place is :customer(_)),
      blade_loss: @sawdust[board],
      scrap: @length_in(board, place => place is :scrap),
      remainder: @length_in(board, place => place is :rack),
    }
  }

  for _, stick in @sticks {
    :customer(id) = stick.place else continue
    line = @line(id)
    expect not stick.cells.has(:flawed)
    expect stick.material == line.material and stick.cells.size == line.length and @owed(id) >= 0
  }

  for order, customer in @customers {
    expect @yard.order(order).times_overtaken == customer.times_overtaken
    expect @yard.order(order).agrees_to_wait == customer.agrees_to_wait
    for index, line in @yard.order(order).lines {
      expect line.owed == @owed(LineId { order, index })
    }
  }

  for tag in @cut_up { expect @yard.label(tag) fails :unknown_tag }
  racked = @sticks.filter((_, stick) => stick.place == :rack).keys()
  expect Set.of(@yard.rack().map(label => label.tag)) == Set.of(racked)
  short = @waiting_lines().filter(id => not @has_wood_for(id))
  expect Set.of(@yard.shortages().map(want => want.line)) == Set.of(short)

  back_orders = @owed_lines().filter(id => @is_on_back_order(id)).map(id => {
    Want { line: id, material: @line(id).material, length: @line(id).length, count: @owed(id) }
  })

  expect @yard.back_orders() == back_orders
}

fn Model.step(edit self) {
  match @rng.below(20) {
    0..=2 => @deliver_wood()
    3..=4 => @arrive()
    5 => if @rng.below(2) == 0 { @leave() } else { @restart() }
    6 => {
      tags = @sticks.keys()
      if @rng.choice(tags) is some(tag) { @find_flaw(tag) }
    }
    7..=8 => if @under_way is some(call) { @find_flaw(call.wood.tag) }
    9..=10 => _ = @refresh_screen()
    11..=12 => @read_screen()
    else => {
      @carry_out()
      @read_screen()
    }
  }
}

fn Model.step_or_agree(edit self) {
  if @rng.below(5) == 0 { @change_mind() } else { @step() }
}

fn Model.step_agree_or_change_settings(edit self) {
  match @rng.below(12) {
    0 => @change_mind()
    1..=2 => @change_settings()
    else => @step()
  }
}

// Plays a day, and checks the rules after each of its steps.
fn check_day(seed: u32, settings: Settings, steps: Int, step: fn(edit Model) fails Problem) {
  var model = Model { settings, yard: Yard.new(settings), rng: random.new(seed) }
  for _ in 0..steps {
    step(edit model)
    model.check_rules()
  }
}

type Few = Int where 0 <= it <= 3
data Setup { kerf: Few, fussiness: Few, max_overtakes: Few }

fn Setup.settings(self) -> Settings {
  Settings { kerf: @kerf, min_offcut: 1 + 3 * @fussiness, max_overtakes: @max_overtakes }
}

test "the rules hold all day when nobody agrees to wait" (seed: u32, setup: Setup) {
  set_time_limit(120s)
  check_day(seed, setup.settings(), 120, (edit model) => model.step())
}

test "the rules hold all day when customers agree to wait" (seed: u32, setup: Setup) {
  set_time_limit(120s)
  check_day(seed, setup.settings(), 120, (edit model) => model.step_or_agree())
}

test "the rules hold all day when the settings change" (seed: u32) {
  set_time_limit(120s)
  settings = Settings { kerf: 3, min_offcut: 4, max_overtakes: 3 }
  check_day(seed, settings, 150, (edit model) => model.step_agree_or_change_settings())
}
