// What the tests of several subjects share.
import random

import /saw { Line, Outcome, Settings, Yard }
import /src/board { LineId }
import /src/call { Call }
import /src/queue { Want }
import /src/stock { Label, Tag }

pub const pine = 1
pub const oak = 2
pub const usual = Settings { kerf: 3, min_offcut: 300, max_overtakes: 3 }

pub fn limit(max_overtakes: Int) -> Settings { Settings { ..usual, max_overtakes } }

// These suit small yards, whose lengths are in the tens. The limit is drawn unless it's given.
pub fn drawn_settings(
  edit rng: random.Rng,
  widest_blade: Int = 4,
  max_overtakes: Int? = none,
) -> Settings {
  Settings {
    kerf: rng.below(widest_blade + 1),
    min_offcut: 1 + rng.below(12),
    max_overtakes: max_overtakes else rng.below(4),
  }
}

// Returns a yard with a pine board of each length.
pub fn yard_with(boards: [Int], settings: Settings = usual) -> Yard {
  var yard = Yard.new(settings)
  for length in boards { _ = yard.add_board(pine, length) }
  yard
}

pub fn pieces(length: Int, count: Int = 1) -> Line { Line { material: pine, length, count } }

pub fn oak_pieces(length: Int, count: Int = 1) -> Line { Line { material: oak, length, count } }

pub fn tag(board: Int, part: Int = 1) -> Tag { Tag { board, part } }

pub fn place_agreed(edit yard: Yard, lines: [Line]) {
  yard.set_agrees_to_wait(yard.place_order(lines), true)
}

pub fn wanted(order: Int, line: Line, index: Int = 0) -> Want {
  id = LineId { order, index }
  Want { line: id, material: line.material, length: line.length, count: line.count }
}

pub fn next_call(edit yard: Yard) -> Call {
  :call(call) = yard.next() else panic("expected a call")
  call
}

// Carries out calls until there are no more, and returns a line for each.
pub fn work(edit yard: Yard) -> List<Text> {
  var log = List<Text>()
  while yard.next() is :call(call) {
    log.push("{describe_call(call)}: {describe(yard.finish(call.number))}")
  }

  log
}

// Carries out calls until there are no more, and returns the order that got each piece.
pub fn serve_all(edit yard: Yard) -> List<Int> {
  var served = List<Int>()
  while yard.next() is :call(call) {
    if yard.finish(call.number).front?.place is some(:customer(line)) { served.push(line.order) }
  }

  served
}

pub fn has_filled(yard: Yard, orders: [Int]) -> Bool {
  orders.all(number => not yard.order(number).is_open())
}

pub fn describe_call(call: Call) -> Text {
  wood = "{call.wood.tag.board}.{call.wood.tag.part}"
  verb = if call.moves_stop { "set and cut" } else { "cut" }
  match call.action {
    :cut(piece) => "{verb} {piece.length} from {wood}"
    :trim(trim) => "trim {wood} at {trim.mark}"
    :hand_over(_) => "hand over {wood}"
    :discard => "discard {wood}"
  }
}

fn describe_label(label: Label) -> Text {
  match label.place {
    :customer(line) => "{label.length} to order {line.order}"
    :rack => "rack {label.length}"
    :scrap => "scrap {label.length}"
  }
}

pub fn describe(outcome: Outcome) -> Text {
  [outcome.front, outcome.rest].filter_map(label => describe_label(try label)).join(", ")
}
