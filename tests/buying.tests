// Checks what to buy by really buying it, through the same calls that a counter makes.
import random

import /saw { Line, Settings, Yard }
import ./helpers {
  describe_call, drawn_settings, has_filled, limit, next_call, oak, oak_pieces, pieces, pine,
  place_agreed, serve_all, wanted, work, yard_with,
}

// Returns the number of the newest call, unless it can't be finished or the screen would be blank.
fn call_on_screen(yard: Yard) -> Int? {
  var asked = copy yard
  :call(call) = asked.next() else return none
  for number in [call.number, call.number - 1] {
    var tried = copy yard
    _ = tried.finish(number) catch _ { continue }
    return number
  }

  none
}

// What becomes of the call that's on the screen when the boards come.
type Ending = left_if_revised | finished_at_once | finished_after_next

// Buys the boards on the terms, and returns whether every piece of pine is cut with each ending.
fn is_enough(yard: Yard, length: Int, count: Int) -> Bool {
  Ending.all.all(ending => is_enough_if(ending, yard, length, count))
}

fn is_enough_if(ending: Ending, take yard: Yard, length: Int, count: Int) -> Bool {
  under_way = call_on_screen(yard)
  var orders = 0
  loop {
    yard.set_agrees_to_wait(orders + 1, true) catch e {
      if e == :unknown_order { break }
    }

    orders += 1
  }

  for _ in 0..count { _ = yard.add_board(pine, length) }
  if ending is :finished_after_next { _ = yard.next() }
  if ending is not :left_if_revised and under_way is some(number) { _ = yard.finish(number) }
  while yard.next() is :call(call) { _ = yard.finish(call.number) }
  for number in 1..=orders {
    order = yard.order(number)
    is_owed = order.lines.any(line => line.material == pine and line.owed > 0)
    if is_owed and not order.is_canceled { return false }
  }

  true
}

test "what to buy depends on the board, and asking changes nothing" {
  var yard = yard_with([2400])
  place_agreed(edit yard, [pieces(1000, 10)])
  before = yard.save()
  expect yard.boards_to_buy(pine, 2400) == 4 and yard.boards_to_buy(pine, 4800) == 2
  expect yard.boards_to_buy(pine, 900) fails :board_too_short
  expect yard.save() == before
}

test "what to buy allows for the blade, and counts a customer who hasn't agreed to wait" {
  var yard = yard_with([])
  _ = yard.place_order([pieces(1200, 2)])
  expect yard.boards_to_buy(pine, 2400) == 2 and yard.boards_to_buy(pine, 2403) == 1
  expect yard.boards_to_buy(oak, 2400) == 0
  expect yard.boards_to_buy(each(pine, oak), each(0, -1, Int.min_value())) fails :bad_length
  expect not yard.order(1).agrees_to_wait
}

test "what to buy goes by the blade that's set now" {
  var yard = yard_with([])
  _ = yard.place_order([pieces(1200, 2)])
  expect yard.boards_to_buy(pine, 2403) == 1
  yard.change_settings(Settings { ..yard.settings(), kerf: 4 })
  expect yard.boards_to_buy(pine, 2403) == 2
  yard.change_settings(Settings { ..yard.settings(), kerf: 0 })
  expect yard.boards_to_buy(pine, 2400) == 1
}

test "what to buy is refused while over 2,000 pieces are owed, and a canceled order is owed none" {
  var yard = yard_with([])
  _ = yard.place_order([pieces(1200, 2)])
  _ = yard.place_order([oak_pieces(500, 1998)])
  expect yard.boards_to_buy(pine, 2400) == 2
  yard.cancel_order(2)

  line = Line { material: each(pine, oak), length: 500, count: each(1999, Int.max_value()) }
  _ = yard.place_order([line])
  expect yard.boards_to_buy(pine, 2400) fails :too_many_pieces
  yard.cancel_order(3)
  expect yard.boards_to_buy(pine, 2400) == 2 and yard.boards_to_buy(pine, 2403) == 1
}

test "what to buy is refused for a bad length, then for too many pieces, then for a short board" {
  var yard = yard_with([])
  for line in [pieces(3000), oak_pieces(500, 2000)] { _ = yard.place_order([line]) }
  expect yard.boards_to_buy(pine, 0) fails :bad_length
  expect yard.boards_to_buy(pine, 2400) fails :too_many_pieces
  yard.cancel_order(2)
  expect yard.boards_to_buy(pine, 2400) fails :board_too_short
  expect yard.boards_to_buy(pine, 3000) == 1
}

test "a short board will do if it frees the long one on the rack" {
  var yard = yard_with([4800])
  for length in [2000, 4800] { _ = yard.place_order([pieces(length)]) }
  expect yard.boards_to_buy(pine, 2400) == 1 and is_enough(yard, 2400, 1)
  _ = yard.add_board(pine, 2400)
  expect yard.boards_to_buy(pine, 2400) == 0 and is_enough(yard, 2400, 0)
}

test "a call that's on the screen stands, so it can make the board too short" {
  var yard = yard_with([4800])
  for length in [2000, 4800] { _ = yard.place_order([pieces(length)]) }
  _ = yard.next()
  expect yard.boards_to_buy(pine, 2400) fails :board_too_short
  expect yard.boards_to_buy(pine, 4800) == 1
}

test "what to buy is enough whatever the sawyer does with the call that the delivery revises" {
  var yard = yard_with([])
  _ = yard.add_offcut(pine, 1600)
  for line in [pieces(3000), pieces(500, 4)] { _ = yard.place_order([line]) }
  expect serve_all(edit yard) == [2, 2, 2] and yard.next() == :needs_wood(wanted(1, pieces(3000)))
  _ = yard.add_offcut(pine, 1500)
  _ = yard.place_order([pieces(1500)])
  for number in 1..=3 { yard.set_agrees_to_wait(number, true) }
  under_way = next_call(edit yard)
  expect describe_call(under_way) == "cut 500 from 2.1"

  expect yard.boards_to_buy(pine, 3600) == 2
  for _ in 0..2 { _ = yard.add_board(pine, 3600) }
  if each(false, true) { expect next_call(edit yard).number != under_way.number }
  if each(false, true) { _ = yard.finish(under_way.number) }
  _ = work(edit yard)
  expect has_filled(yard, [1, 2, 3])
}

test "what to buy doesn't allow for a call that was called off with none in its place" {
  var yard = yard_with([4800])
  for line in [oak_pieces(900), pieces(600)] { _ = yard.place_order([line]) }
  _ = next_call(edit yard)
  _ = yard.place_order([pieces(4800)])
  yard.cancel_order(2)
  expect yard.boards_to_buy(pine, 4800) == 1
  yard.change_settings(limit(0))
  expect yard.next() is :needs_wood(_) and yard.boards_to_buy(pine, 4800) == 0
}

test "a board isn't too short if just one count of them does" {
  var yard = yard_with([3900, 4800, 4500, 1400])
  _ = yard.add_offcut(pine, 4300)
  for (length, count) in [(1500, 2), (2000, 1), (2200, 2), (1100, 2), (3500, 2), (2200, 1)] {
    _ = yard.place_order([pieces(length, count)])
  }

  for count in 0..12 { expect is_enough(yard, 1600, count) == (count == 2) }
  expect yard.boards_to_buy(pine, 1600) == 2
}

test "what to buy is worked out with the largest numbers" {
  most = Int.max_value()
  var yard = Yard.new(Settings { kerf: most, min_offcut: most, max_overtakes: most })
  _ = yard.add_board(pine, most)
  _ = yard.place_order([pieces(most, 2), pieces(1, 2)])
  expect yard.boards_to_buy(pine, most) == 3
  expect yard.boards_to_buy(pine, most - 1) fails :board_too_short
}

// A yard partway through its day, with flaws, two materials, used wood and calls that are open.
fn drawn_yard(edit rng: random.Rng) -> Yard {
  var yard = Yard.new(drawn_settings(edit rng, widest_blade: 3)), orders = 0
  for _ in 0..8 + rng.below(24) {
    material = if rng.below(4) == 0 { oak } else { pine }
    match rng.below(15) {
      0..=1 => _ = yard.add_board(material, 10 + rng.below(50))
      2..=3 => _ = yard.add_offcut(material, 10 + rng.below(50))
      4..=7 => {
        lines = List.filled_by(1 + rng.below(2), _ => {
          Line { material, length: 3 + 4 * rng.below(7), count: 1 + rng.below(2) }
        })

        orders = yard.place_order(lines)
      }
      8..=9 => {
        rack = yard.rack()
        wood = rng.choice(rack) else continue
        start = rng.below(wood.length)
        _ = yard.report_flaw(wood.tag, start, start + 1)
      }
      10 => yard.cancel_order(1 + rng.below(orders + 1)) catch _ {}
      11 => yard.set_agrees_to_wait(1 + rng.below(orders + 1), true) catch _ {}
      12 => _ = yard.next()
      else => if yard.next() is :call(call) { _ = yard.finish(call.number) }
    }
  }

  yard
}

// Returns the answer, or none if the board is too short, once it has tried that out.
fn checked_answer(yard: Yard, length: Int) -> Int? {
  count = yard.boards_to_buy(pine, length) catch :board_too_short {
    for bought in 0..=40 { expect not is_enough(yard, length, bought) }
    return none
  }

  expect is_enough(yard, length, count)
  if count > 0 {
    expect not is_enough(yard, length, count - 1) and not is_enough(yard, length, 0)
  }

  count
}

// The first order is at its limit and on back order, so its wood will revise the call on the
// screen.
fn yard_with_back_order(edit rng: random.Rng) -> Yard {
  var yard = Yard.new(Settings { ..drawn_settings(edit rng, widest_blade: 3), max_overtakes: 0 })
  for _ in 0..1 + rng.below(4) { _ = yard.add_offcut(pine, 12 + rng.below(18)) }
  place_agreed(edit yard, [pieces(30)])
  for _ in 0..2 + rng.below(4) {
    lines = List.filled_by(1 + rng.below(2), _ => pieces(4 + 4 * rng.below(5), 1 + rng.below(2)))
    place_agreed(edit yard, lines)
  }

  for _ in 0..rng.below(3) {
    if yard.next() is :call(call) { _ = yard.finish(call.number) }
  }

  _ = yard.next()
  yard
}

test "in drawn yards, the count to buy fills the lines, and one fewer doesn't" {
  set_time_limit(120s)
  var answers = List<Int?>()
  for seed in 0..600 {
    var rng = random.new(seed)
    yard = drawn_yard(edit rng)
    answers.push(checked_answer(yard, 12 + rng.below(36)))
  }

  expect answers.count(answer => answer is none) > 30
  expect answers.count(answer => answer == 0) > 30
  expect answers.count(answer => answer is some(count) and count > 2) > 100
}

test "the count to buy is just enough when the settings have changed since the call on the screen" {
  set_time_limit(120s)
  var answers = List<Int?>()
  for seed in 0..400 {
    var rng = random.new(seed)
    var yard = drawn_yard(edit rng)
    _ = yard.next()
    yard.change_settings(drawn_settings(edit rng, widest_blade: 3))
    answers.push(checked_answer(yard, 12 + rng.below(36)))
  }

  expect answers.count(answer => answer is some(count) and count > 2) > 60
}

test "the count to buy is just enough when the delivery revises the call, finished or not" {
  set_time_limit(120s)
  var one_fewer_might_do = 0
  for seed in 0..3000 {
    var rng = random.new(seed)
    yard = yard_with_back_order(edit rng)
    length = 30 + rng.below(30)
    count = checked_answer(yard, length) else panic("any piece fits a board")
    one_fewer_might_do += Int(is_enough_if(:left_if_revised, yard, length, count - 1))
  }

  expect one_fewer_might_do > 30
}
