// Compares a season's work with that of a careful sawyer who has no library. They take the orders
// as they come, longest piece first, from the tightest offcut or else the tightest board.
import random

import /saw { Line, Settings, Yard }

const settings = Settings { kerf: 3, min_offcut: 300, max_overtakes: 6 }
const board_lengths = [2400, 3000, 3600, 4800]
const common_lengths = [450, 600, 900, 1200, 1500, 1800]
const boards_of_each_length = 500

data Totals { wood_opened: Int = 0, offcuts_left: Int = 0, stop_moves: Int = 0 }

// Customers come in rushes of up to eight, and half of their lines are for common lengths.
fn rushes(seed: Int) -> List<List<List<Line>>> {
  var rng = random.new(seed)
  List.filled_by(40, _ => {
    List.filled_by(1 + rng.below(8), _ => List.filled_by(1 + rng.below(3), _ => any_line(edit rng)))
  })
}

fn any_line(edit rng: random.Rng) -> Line {
  length = if rng.below(2) == 0 { common_lengths[rng.below(6)] } else { 250 + 5 * rng.below(400) }
  Line { material: 1, length, count: 1 + rng.below(3) }
}

fn by_hand(season: [List<List<Line>>]) -> Totals {
  var totals = Totals {}, offcuts = List<Int>(), stop = 0
  for order in season.flatten() {
    for line in order.sorted_by(line => -line.length) {
      if line.length != stop { totals.stop_moves += 1 }
      stop = line.length
      for _ in 0..line.count {
        offcuts.sort()
        wood = if offcuts.find_where(length => length >= stop) is some(at) {
          offcuts.remove(at)
        } else {
          board = board_lengths.first_where(length => length >= stop) else panic("any piece fits")
          totals.wood_opened += board
          board
        }

        rest = wood - stop - settings.kerf
        if rest >= settings.min_offcut { offcuts.push(rest) }
      }
    }
  }

  Totals { ..totals, offcuts_left: offcuts.size }
}

fn by_library(season: [List<List<Line>>]) -> Totals {
  var totals = Totals {}, yard = Yard.new(settings)
  for length in board_lengths.repeat(boards_of_each_length) { _ = yard.add_board(1, length) }
  for rush in season {
    for order in rush { _ = yard.place_order(order) }
    while yard.next() is :call(call) {
      if call.moves_stop { totals.stop_moves += 1 }
      if call.wood.tag.part == 1 { totals.wood_opened += call.wood.length }
      _ = yard.finish(call.number)
    }

    expect yard.next() == :idle
  }

  Totals { ..totals, offcuts_left: yard.rack().count(wood => wood.tag.part != 1) }
}

test "the library opens less wood, leaves fewer offcuts and moves the stop less" {
  season = rushes(each(1..6))
  (without, called) = (by_hand(season), by_library(season))
  sold = season.flatten().flatten().sum(line => line.length * line.count)
  expect sold * 100 >= called.wood_opened * 96 and sold * 100 < without.wood_opened * 93
  expect called.offcuts_left * 4 <= without.offcuts_left
  expect called.stop_moves * 100 <= without.stop_moves * 90
}
