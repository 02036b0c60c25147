// Compares a season's work with that of a careful sawyer who has no library. They take the orders
// as they come, longest piece first, from the tightest offcut or else the tightest board.
import random

import /saw { Line, Settings, Yard }

const settings = Settings { kerf: 3, min_offcut: 300, max_overtakes: 6 }
const board_lengths = [2400, 3000, 3600, 4800]
const common_lengths = [450, 600, 900, 1200, 1500, 1800]
const boards_of_each_length = 500

data Season {
  rushes: List<List<List<Line>>>,
  materials: Int = 1,
  // What's hidden in the boards, by the order in which they're opened. Both sawyers meet the same
  // ones, and see them when they first fetch the board.
  splits: Map<Opening, List<Split>> = Map(),
}

data Opening { material: Int, length: Int, nth: Int }
data Split { start: Int, end: Int }

data Totals { wood_opened: Int = 0, offcuts_left: Int = 0, stop_moves: Int = 0 }

// Customers come in rushes of up to eight, and half of their lines are for common lengths.
fn clear_season(seed: Int) -> Season {
  var rng = random.new(seed)
  rushes = List.filled_by(40, _ => {
    List.filled_by(1 + rng.below(8), _ => List.filled_by(1 + rng.below(3), _ => any_line(edit rng)))
  })

  Season { rushes }
}

fn any_line(edit rng: random.Rng) -> Line {
  length = if rng.below(2) == 0 { common_lengths[rng.below(6)] } else { 250 + 5 * rng.below(400) }
  Line { material: 1, length, count: 1 + rng.below(3) }
}

// The same customers want three materials, and one board in three has a split or two.
fn split_season(seed: Int) -> Season {
  var season = Season { ..clear_season(seed), materials: 3 }, rng = random.new(100 + seed)
  for edit rush in season.rushes {
    for edit order in rush {
      for edit line in order { line.material = 1 + rng.below(3) }
    }
  }

  for material in 1..=3 {
    for length in board_lengths {
      for nth in 0..boards_of_each_length {
        if rng.below(3) != 0 { continue }
        splits = List.filled_by(1 + rng.below(2), _ => any_split(edit rng, length))
        season.splits[Opening { material, length, nth }] = splits.sorted_by(split => split.start)
      }
    }
  }

  season
}

fn any_split(edit rng: random.Rng, board: Int) -> Split {
  start = rng.below(board)
  Split { start, end: min(start + 1 + rng.below(200), board) }
}

fn Season.sold(self) -> Int {
  @rushes.flatten().flatten().sum(line => line.length * line.count)
}

// Opens the next board of this kind, and returns its splits.
fn Season.open(self, edit opened: Map<(Int, Int), Int>, material: Int, length: Int) -> List<Split> {
  edit count = opened.get_or_insert((material, length), 0)
  count += 1
  @splits.get(Opening { material, length, nth: count - 1 }) else []
}

// This sawyer cuts the splits out at once, and we don't charge them for the blade.
fn by_hand(season: Season) -> Totals {
  var totals = Totals {}, rack = Map<Int, List<Int>>(), opened = Map<(Int, Int), Int>(), stop = 0
  for order in season.rushes.flatten() {
    for line in order.sorted_by(line => -line.length) {
      if line.length != stop { totals.stop_moves += 1 }
      stop = line.length
      edit offcuts = rack.get_or_insert(line.material, [])
      for _ in 0..line.count {
        while not offcuts.any(length => length >= stop) {
          board = board_lengths.first_where(length => length >= stop) else panic("any piece fits")
          totals.wood_opened += board
          offcuts.append(clear_lengths(board, season.open(edit opened, line.material, board)))
        }

        offcuts.sort()
        offcuts[offcuts.partition_point(length => length < stop)] -= stop + settings.kerf
        offcuts.retain(length => length >= settings.min_offcut)
      }
    }
  }

  Totals { ..totals, offcuts_left: rack.values().sum(offcuts => offcuts.size) }
}

fn clear_lengths(board: Int, splits: [Split]) -> List<Int> {
  var lengths = List<Int>(), start = 0
  for split in splits {
    lengths.push(split.start - start)
    start = max(start, split.end)
  }

  lengths + [board - start]
}

fn by_library(season: Season) -> Totals {
  var totals = Totals {}, yard = Yard.new(settings)
  for material in 1..=season.materials {
    for length in board_lengths.repeat(boards_of_each_length) {
      _ = yard.add_board(material, length)
    }
  }

  var opened = Map<(Int, Int), Int>(), fetched = Set<Int>()
  for rush in season.rushes {
    for order in rush { _ = yard.place_order(order) }
    while yard.next() is :call(call) {
      if call.moves_stop { totals.stop_moves += 1 }
      wood = call.wood
      if fetched.add(wood.tag.board) {
        totals.wood_opened += wood.length
        splits = season.open(edit opened, wood.material, wood.length)
        for split in splits { _ = yard.report_flaw(wood.tag, split.start, split.end) }
        if yard.next() != :call(call) { continue }
      }

      outcome = yard.finish(call.number)

      // No trim is wasted: the next call is for the wood that it cleared.
      if call.action is :trim(_) {
        expect yard.next() is :call(after) and after.wood == outcome.rest
      }
    }

    expect yard.next() == :idle
  }

  Totals { ..totals, offcuts_left: yard.rack().count(wood => fetched.has(wood.tag.board)) }
}

test "the library opens less wood, leaves fewer offcuts and moves the stop less" {
  season = clear_season(each(1..6))
  (without, called, sold) = (by_hand(season), by_library(season), season.sold())
  expect sold * 100 >= called.wood_opened * 96 and sold * 100 < without.wood_opened * 93
  expect called.offcuts_left * 4 <= without.offcuts_left
  expect called.stop_moves * 100 <= without.stop_moves * 90
}

test "the library beats the sawyer by hand with three materials, when splits turn up" {
  season = split_season(each(1..6))
  (without, called, sold) = (by_hand(season), by_library(season), season.sold())
  expect sold * 100 >= called.wood_opened * 91 and sold * 100 < without.wood_opened * 83
  expect called.offcuts_left * 3 <= without.offcuts_left
  expect called.stop_moves * 100 <= without.stop_moves * 95
}
