// Looks inside the rehearsals. tests/buying.tests checks the answers by really buying the boards.
import random

import /tests/helpers {
  drawn_settings, limit, next_call, oak, oak_pieces, pieces, pine, place_agreed, yard_with,
}

test "a revised call is rehearsed as finished after the next, if that loses the stop's position" {
  var yard = yard_with([2400], limit(0))
  place_agreed(edit yard, [oak_pieces(900)])
  _ = yard.place_order([pieces(600, 2)])
  _ = yard.finish(next_call(edit yard).number)
  under_way = next_call(edit yard)
  rehearsals = Rehearsal.new(yard, oak, 2400, 1).after_finishing(under_way)
  expect rehearsals.map(after => after.yard.stop) == [600, none]
}

// Pine has one offcut and five boards of 2400. Five more are bought, of this material. Returns how
// many of those the first call's forecasts wanted.
fn boards_wanted(offcut: Length, lengths: [Length], bought: Material) -> Count {
  var yard = yard_with(List.filled(5, 2400))
  _ = yard.add_offcut(pine, offcut)
  _ = yard.place_order(lengths.map(length => pieces(length)))
  var rehearsal = Rehearsal.new(yard, bought, 2400, 5)
  _ = rehearsal.next_call()
  rehearsal.boards_wanted
}

test boards_wanted {
  500, [2000, 2000], pine => 2
  500, [2000, 2000], oak  => 0
  // The offcut is chosen, but a board was considered.
  2000, [2000], pine      => 1
  3000, [3000], pine      => 0
}

// The boards are too short for the long pieces, which have to share the rack's wood.
fn yard_with_long_pieces(edit rng: random.Rng, board: Length) -> Yard {
  var yard = yard_with(List.filled(rng.below(3), board), drawn_settings(edit rng))
  for _ in 0..2 + rng.below(3) { _ = yard.add_offcut(pine, 40 + rng.below(30)) }
  for _ in 0..4 + rng.below(5) {
    length = if rng.below(3) == 0 { board + 1 + rng.below(12) } else { board - rng.below(14) }
    _ = yard.place_order([pieces(length, 1 + rng.below(2))])
  }

  if rng.below(3) == 0 { _ = yard.next() }
  yard
}

test "if plenty of boards fail, so does each count above the most that's worth trying" {
  set_time_limit(120s)
  board = 20
  var skipped = 0, rescued = 0
  for seed in 0..80_000 {
    var rng = random.new(seed)
    yard = yard_with_long_pieces(edit rng, board)
    plenty = yard.queue.wants().filter(want => want.length <= board).sum(want => want.count)
    ample = yard.rehearse(pine, board, plenty)
    if ample.is_filled { continue }

    most = yard.most_worth_trying(pine, board, ample)
    for count in 1..plenty {
      is_filled = yard.rehearse(pine, board, count).is_filled
      expect count <= most or not is_filled
      skipped += Int(count > most)
      rescued += Int(is_filled)
    }
  }

  expect skipped > 1000 and rescued > 5
}
