// Draws yards that plainly have enough wood, and checks that the saw's calls cut every piece.
import random

import /saw { Line, Problem, Yard }
import ./helpers { drawn_settings, limit, oak, pieces, pine }

// Takes in a board or an offcut that has this much clear wood, perhaps beside flaws.
fn Yard.add_wood_for(edit self, line: Line, edit rng: random.Rng) {
  (before, after) = (rng.below(2) * rng.below(20), rng.below(2) * rng.below(20))
  end = before + line.length + rng.below(2) * rng.below(30)
  wood = if rng.below(2) == 0 {
    @add_board(line.material, end + after)
  } else {
    @add_offcut(line.material, end + after)
  }

  if before > 0 {
    _ = @report_flaw(wood.tag, max(before - 1 - rng.below(4), 0), before)
  }

  if after > 0 {
    _ = @report_flaw(wood.tag, end, end + min(1 + rng.below(4), after))
  }
}

// Places some orders, and takes in a board or an offcut for each of their pieces.
fn with_wood_for_each(take yard: Yard, edit rng: random.Rng) -> Yard {
  var lines = List<Line>()
  for _ in 0..2 + rng.below(5) {
    order = List.filled_by(1 + rng.below(2), _ => {
      material = if rng.below(5) == 0 { oak } else { pine }
      Line { material, length: 4 + 5 * rng.below(12), count: 1 + rng.below(2) }
    })

    _ = yard.place_order(order)
    lines.extend(order)
  }

  rng.shuffle(edit lines)
  for line in lines {
    for _ in 0..line.count { yard.add_wood_for(line, edit rng) }
  }

  yard
}

// Returns the seeds of the yards in which the saw stops with a piece uncut.
fn seeds_left_short(seeds: Int, draw: fn(edit random.Rng) -> Yard fails Problem) -> List<Int> {
  var short = List<Int>()
  for seed in 0..seeds {
    var rng = random.new(seed)
    var yard = draw(edit rng)
    while yard.next() is :call(call) { _ = yard.finish(call.number) }
    if yard.next() != :idle { short.push(seed) }
  }

  short
}

test "if each piece has its own board or offcut, they're all cut" {
  set_time_limit(120s)
  short =
    seeds_left_short(3000, rng => with_wood_for_each(Yard.new(drawn_settings(edit rng)), edit rng))
  expect short == []
}

// The first order is for more short pieces than a forecast looks at, and each has a board.
fn yard_with_long_queue(edit rng: random.Rng) -> Yard {
  var yard = Yard.new(drawn_settings(edit rng))
  line = pieces(4 + rng.below(8), 260 + rng.below(40))
  _ = yard.place_order([line])
  for _ in 0..line.count { _ = yard.add_board(pine, line.length + rng.below(4)) }
  yard
}

test "pieces that each have their own wood are all cut, however long the queue" {
  set_time_limit(120s)
  expect seeds_left_short(10, rng => with_wood_for_each(yard_with_long_queue(edit rng), edit rng))
    == []
}

// Short pieces have to share boards, and only one length of wood would do for the last piece.
fn yard_with_one_long_length(edit rng: random.Rng) -> Yard {
  var yard = Yard.new(limit(rng.below(4)))
  var short_count = 0
  for _ in 0..1 + rng.below(5) {
    line = pieces(300 + 50 * rng.below(18), 1 + rng.below(4))
    _ = yard.place_order([line])
    short_count += line.count
  }

  // Any two of the short pieces fit on a board.
  for _ in 0..short_count.ceil_div(2) { _ = yard.add_board(pine, 2400) }
  long = 3000 + 100 * rng.below(19)
  _ = if rng.below(4) == 0 { yard.add_board(pine, long) } else { yard.add_offcut(pine, long) }
  _ = yard.place_order([pieces(long - rng.below(500))])
  yard
}

test "if the short pieces can share other boards, they leave a long piece its wood" {
  set_time_limit(120s)
  expect seeds_left_short(1000, rng => yard_with_one_long_length(edit rng)) == []
}
