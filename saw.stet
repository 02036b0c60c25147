// Tells a lumberyard's sawyer what to cut next. The counter's program reports wood, orders,
// finished cuts and flaws, shows each call on its screen, and prints the labels.

// A panic would end the counter's program. So would an argument that's outside its type's range,
// which is why the exports take plain numbers, and refuse bad ones with a Problem.
must only panic explicitly

import ./src/board { Ledger, Material }
import ./src/queue { Count, Order, OwedLine, Queue }
import ./src/span { Distance, Length }
import ./src/stock { Label, Stock, Tag }

// Every length is in one unit of your choosing, such as millimeters or 32nds of an inch.
pub data Settings {
  // What the blade takes from a board in one cut.
  kerf: Int,
  // The shortest clear length that's worth racking for a future order.
  min_offcut: Int,
  // How many pieces may go to later orders while an order waits. With 0, it's first come, first
  // served.
  max_overtakes: Int,
}

// Asks for `count` pieces of one material and length.
pub data Line { material: Material, length: Int, count: Int }

// Why a report was refused. A refusal changes nothing.
pub table Problem | description: Str {
  bad_settings    | "kerf and max_overtakes must be at least 0, and min_offcut at least 1"
  bad_length      | "a length must be at least 1"
  bad_count       | "a line must ask for at least one piece"
  empty_order     | "an order must have at least one line"
  unknown_board   | "there is no such board"
  unknown_tag     | "no wood has that tag now"
  unknown_order   | "there is no such order"
  not_waiting     | "that order is already complete or canceled"
}

// Returns a message for the screen. There's nothing to free.
export fn Problem.message(self) -> Str { @description }

// One saw, with its wood and its orders.
pub type Yard { kerf: Distance, min_offcut: Length, queue: Queue, stock: Stock }

export fn Yard.new(settings: Settings) -> Yard fails Problem {
  claim succeeds
    == (settings.kerf >= 0 and settings.min_offcut >= 1 and settings.max_overtakes >= 0)
  claim if succeeds { result.queue.max_overtakes == settings.max_overtakes }

  kerf = Distance.of(settings.kerf) else fail :bad_settings
  min_offcut = Length.of(settings.min_offcut) else fail :bad_settings
  max_overtakes = Count.of(settings.max_overtakes) else fail :bad_settings
  Yard { kerf, min_offcut, queue: Queue.new(max_overtakes), stock: Stock.new() }
}

// Puts a new board on the rack, and returns its label.
export fn Yard.add_board(edit self, material: Material, length: Int) -> Label fails Problem {
  claim if fails { identical(self, old self) }

  @stock.add(material, checked_length(length))
}

// Puts an order in the queue, whether or not there's wood for it yet, and returns its number.
export fn Yard.place_order(edit self, lines: [Line]) -> Int fails Problem {
  claim if fails { identical(self, old self) }

  if lines.is_empty() { fail :empty_order }
  @queue.add(lines.map(checked_line))
}

// Drops what an order is still owed. Pieces that were already cut stay the customer's.
export fn Yard.cancel_order(edit self, number: Int) fails Problem {
  claim if fails { identical(self, old self) }

  if not @order(number).is_waiting() { fail :not_waiting }
  @queue.cancel(number)
}

export fn Yard.order(self, number: Int) -> Order fails Problem {
  if not @queue.has_order(number) { fail :unknown_order }
  @queue.orders[number - 1]
}

// Returns the boards and offcuts that are on the rack.
export fn Yard.rack(self) -> List<Label> { @stock.rack() }

export fn Yard.label(self, tag: Tag) -> Label fails Problem {
  @stock.label(tag) else fail :unknown_tag
}

export fn Yard.ledger(self, board: Int) -> Ledger fails Problem {
  claim succeeds == (1 <= board <= @stock.boards.size)
  claim if succeeds {
    result.original == @stock.boards[board - 1].length
      and result.pieces + result.blade_loss + result.scrap + result.remainder == result.original
  }

  if not @stock.has_board(board) { fail :unknown_board }
  @stock.boards[board - 1].ledger()
}

fn checked_length(length: Int) -> Length { Length.of(length) else fail Problem.bad_length }

fn checked_line(line: Line) -> OwedLine {
  if line.count < 1 { fail Problem.bad_count }
  OwedLine { material: line.material, length: checked_length(line.length), owed: line.count }
}
