// Restores bytes that an earlier build saved. Never regenerate a file in saves/: a counter may
// still have one like it. When the format changes, add another.
import /saw { Settings, Yard }
import /src/board { Ledger, LineId }
import /src/call { Call, Piece, Trim }
import /src/queue { Order, OwedLine }
import /src/stock { Label }
import ./helpers { oak, pine, tag }

// The first release saved this from C, with a kerf of 3, a min_offcut of 300 and a max_overtakes of
// 2. It has every kind of wood, order and call.
const first_release: [u8] = embed "saves/2027-01-08.yard"

// The release that added back orders saved this, with the same settings.
const with_back_orders: [u8] = embed "saves/2027-01-08-back-orders.yard"

// The release that let the settings change saved this, with the limit lowered under order 1's
// count.
const with_lowered_limit: [u8] = embed "saves/2027-01-08-lowered-limit.yard"

// The release that works a trim out afresh saved this, with a trim at 503 on the screen, just after
// the blade went from 3 to 5.
const with_new_blade: [u8] = embed "saves/2027-01-08-new-blade.yard"

fn first_line(order: Int) -> LineId { LineId { order, index: 0 } }

fn racked(board: Int, material: Int, length: Int) -> Label {
  Label { tag: tag(board), material, length, place: :rack }
}

fn owed(material: Int, length: Int, count: Int) -> List<OwedLine> {
  [OwedLine { material, length, owed: count }]
}

test "earlier releases' saves have the settings that they were made with" {
  yard = Yard.restore(each(first_release, with_back_orders))
  expect yard.settings() == Settings { kerf: 3, min_offcut: 300, max_overtakes: 2 }
}

test "the first release's save has the same wood" {
  yard = Yard.restore(first_release)
  expect yard.rack() == [racked(2, pine, 2400), racked(3, oak, 500), racked(4, pine, 150)]
  expect yard.label(tag(1, 2))
    == Label { tag: tag(1, 2), material: pine, length: 600, place: :customer(first_line(2)) }
  expect yard.ledger(1)
    == Ledger { original: 700, pieces: 600, blade_loss: 3, scrap: 97, remainder: 0 }
  expect yard.label(tag(1)) fails :unknown_tag
}

test "the first release's save has the same orders" {
  yard = Yard.restore(first_release)
  expect yard.order(1) == Order { lines: owed(oak, 900, 1), times_overtaken: 1 }
  expect yard.order(2) == Order { lines: owed(pine, 600, 0) }
  expect yard.order(3) == Order { lines: owed(pine, 150, 1), is_canceled: true }
  expect yard.order(5) == Order { lines: owed(pine, 1200, 2) }
  for number in 1..=5 { expect not yard.order(number).agrees_to_wait }
}

test "the first release's save carries on with its call, its flaw and its settings" {
  var yard = Yard.restore(first_release)
  trim = Trim { mark: 620, piece: Piece { line: first_line(5), length: 1200 } }
  expect yard.next() == :call(Call {
    number: 5,
    wood: racked(2, pine, 2400),
    action: :trim(trim),
    moves_stop: false,
  })

  for number in [5, 6] {
    expect yard.next() is :call(call) and call.number == number
    _ = yard.finish(number)
  }

  expect yard.ledger(2)
    == Ledger { original: 2400, pieces: 1200, blade_loss: 6, scrap: 0, remainder: 1194 }
  expect yard.order(1).times_overtaken == 2
  expect yard.add_offcut(pine, 299).place == :scrap and yard.add_offcut(pine, 300).place == :rack

  // Order 1 is now at its limit, so this wood isn't cut for order 5.
  _ = yard.add_board(pine, 2400)
  expect yard.next() is :call(Call { action: :discard, .. })
}

test "the first release's revised calls can still be finished" {
  var yard = Yard.restore(first_release)
  expect yard.finish(1) fails :closed_call
  (number, length) = each((2, 150), (3, 150), (4, 1200))
  expect yard.finish(number).front is some(label)
    and label.length == length
    and label.place == if number == 4 { :rack } else { :scrap }
}

test "a save that has a back order carries on with it" {
  var yard = Yard.restore(with_back_orders)
  expect yard.order(1) == Order { lines: owed(oak, 900, 1), agrees_to_wait: true }
  expect yard.order(2) == Order { lines: owed(pine, 600, 1) }
  expect yard.finish(2).completes_order and yard.next() == :idle
  expect yard.back_orders().map(want => want.line) == [first_line(1)]
}

test "a save that has a count above the limit carries on with it" {
  var yard = Yard.restore(with_lowered_limit)
  expect yard.settings() == Settings { kerf: 5, min_offcut: 400, max_overtakes: 1 }
  expect yard.order(1) == Order { lines: owed(oak, 900, 1), times_overtaken: 3 }
  expect yard.next() is :needs_wood(want) and want.line == first_line(1)
}

test "a save from just after a change of blade has its trim worked out afresh" {
  var yard = Yard.restore(with_new_blade)
  expect yard.next() is :call(call)
    and call.number == 2
    and call.action is :trim(trim)
    and trim.mark == 505
}
