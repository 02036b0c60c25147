// Draws small yards in which wood is tight and flaws may be narrower than the blade, and checks
// that a customer may wait longer for the stop's sake, but never goes without.
import random

import /saw { Line, Settings, Yard }

const pine = 1
const orders = 4

// Each board is made of stretches that fit a piece exactly, or nearly, with flaws between them.
fn tight_yard(seed: Int) -> Yard {
  var rng = random.new(seed)
  var yard =
    Yard.new(Settings { kerf: rng.below(5), min_offcut: 1 + rng.below(12), max_overtakes: 20 })
  for _ in 0..2 + rng.below(3) {
    var length = any_length(edit rng) + rng.below(3), flaws = List<(Int, Int)>()
    for _ in 0..rng.below(3) {
      end = length + 1 + rng.below(4)
      flaws.push((length, end))
      length = end + any_length(edit rng) + rng.below(3)
    }

    wood = yard.add_board(pine, length)
    for (start, end) in flaws { _ = yard.report_flaw(wood.tag, start, end) }
  }

  for _ in 0..orders {
    _ = yard.place_order([
      Line { material: pine, length: any_length(edit rng), count: 1 + rng.below(2) },
    ])
  }

  yard
}

fn any_length(edit rng: random.Rng) -> Int { 8 + 6 * rng.below(3) }

fn Yard.is_owed(self, order: Int) -> Bool { @order(order).lines[0].owed > 0 }

// Carries out every call, and returns the orders that were passed while there was wood for them.
fn Yard.work(edit self) -> Set<Int> {
  var passed = Set<Int>()
  while @next() is :call(call) {
    if call.goal() is some((line, _)) {
      short = @shortages().map(want => want.line.order)
      for earlier in 1..line.order {
        if @is_owed(earlier) and not short.has(earlier) { passed.add(earlier) }
      }
    }

    _ = @finish(call.number)
  }

  passed
}

test "an order that's passed for the stop's sake still gets all of its pieces" {
  var passed_count = 0, cheated = List<Int>()
  for seed in 0..5000 {
    var yard = tight_yard(seed)
    passed = yard.work()
    passed_count += passed.size
    if passed.any(order => yard.is_owed(order)) { cheated.push(seed) }
  }

  expect cheated == []
  expect passed_count > 500
}
