// Draws small yards in which wood is tight and flaws may be narrower than the blade, and checks
// that a later order doesn't cost an earlier one its wood. A customer may wait longer for the
// stop's sake, but never goes without.
import random

import /saw { Yard }
import ./helpers { drawn_settings, pieces, pine }

// Each board is made of stretches that fit a piece exactly, or nearly, with flaws between them.
fn tight_rack(edit rng: random.Rng) -> Yard {
  var yard = Yard.new(drawn_settings(edit rng, max_overtakes: 20))
  for _ in 0..2 + rng.below(3) {
    var length = any_length(edit rng) + rng.below(3), flaws = List<(Int, Int)>()
    for _ in 0..rng.below(3) {
      end = length + 1 + rng.below(4)
      flaws.push((length, end))
      length = end + any_length(edit rng) + rng.below(3)
    }

    wood = yard.add_board(pine, length)
    for (start, end) in flaws { _ = yard.report_flaw(wood.tag, start, end) }
  }

  yard
}

fn Yard.place_any(edit self, edit rng: random.Rng, most_pieces: Int = 2) -> Int {
  @place_order([pieces(any_length(edit rng), 1 + rng.below(most_pieces))])
}

fn any_length(edit rng: random.Rng) -> Int { 8 + 6 * rng.below(3) }

fn Yard.is_owed(self, order: Int) -> Bool { @order(order).lines[0].owed > 0 }

// Carries out every call, and returns the orders that were passed while there was wood for them.
// A latecomer places an order during each of the first few calls.
fn Yard.cut_all(edit self, edit rng: random.Rng, latecomers: Int = 0) -> Set<Int> {
  var passed = Set<Int>()
  while @next() is :call(call) {
    if call.number <= latecomers { _ = @place_any(edit rng) }
    if call.goal() is some((line, _)) {
      short = @shortages().map(want => want.line.order)
      for earlier in 1..line.order {
        if @is_owed(earlier) and not short.has(earlier) { passed.add(earlier) }
      }
    }

    _ = @finish(call.number)
  }

  passed
}

test "an order that's passed for the stop's sake still gets all of its pieces" {
  set_time_limit(120s)
  latecomers = each(0, 4)
  var passed_count = 0, cheated = List<Int>()
  for seed in 0..5000 {
    var rng = random.new(seed)
    var yard = tight_rack(edit rng)
    for _ in 0..4 { _ = yard.place_any(edit rng) }
    passed = yard.cut_all(edit rng, latecomers)
    passed_count += passed.size
    if passed.any(order => yard.is_owed(order)) { cheated.push(seed) }
  }

  expect cheated == []
  expect passed_count > 500
}

fn fills_first(orders: Int, take yard: Yard, edit rng: random.Rng) -> Bool {
  _ = yard.cut_all(edit rng)
  for order in 1..=orders {
    if yard.is_owed(order) { return false }
  }

  true
}

// Returns the seeds for which some orders of one piece are filled alone, but not with more waiting.
fn cheated_by_later_orders(orders: Int) -> List<Int> {
  var cheated = List<Int>()
  for seed in 0..6000 {
    var rng = random.new(seed)
    var yard = tight_rack(edit rng)
    for _ in 0..orders { _ = yard.place_any(edit rng, most_pieces: 1) }
    if not fills_first(orders, yard, edit rng) { continue }
    for _ in 0..1 + rng.below(3) { _ = yard.place_any(edit rng) }
    if not fills_first(orders, yard, edit rng) { cheated.push(seed) }
  }

  cheated
}

test "orders that are filled alone are still filled with later ones waiting" {
  set_time_limit(120s)
  expect cheated_by_later_orders(each(2, 3, 4)) == []
}
