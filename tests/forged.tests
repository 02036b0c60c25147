// Gives `restore` saves whose checksums are right and whose records are wrong, as a faulty build or
// a repair by hand might write.
import bytes { Bytes }
import crc

import /saw { Line, Settings, Yard }
import /src/board { LineId, Origin, Place }
import /src/call { Action, Piece, Trim }
import /src/stock { Label, Tag }

// A yard's records, with the same names and none of the rules.
data RawYard is Bytes {
  saw: RawSaw,
  queue: RawQueue,
  stock: RawStock,
  stop: Int?,
  open_calls: List<RawCall>,
  last_call: Int,
  has_new_blade: Bool,
}

data RawSaw { kerf: Int, min_offcut: Int }
data RawQueue { max_overtakes: Int, orders: List<RawOrder> }

data RawOrder {
  lines: List<RawLine>,
  times_overtaken: Int,
  is_canceled: Bool,
  agrees_to_wait: Bool,
}

data RawLine { material: Int, length: Int, owed: Int }
data RawStock { boards: List<RawBoard> }

data RawBoard {
  material: Int,
  length: Int,
  origin: Origin,
  parts: Map<Int, RawPart>,
  last_part: Int,
  flaws: List<RawSpan>,
  blade_loss: Int,
}

data RawPart { span: RawSpan, place: Place }
data RawSpan { start: Int, end: Int }
data RawCall { number: Int, wood: Label, action: Action, moves_stop: Bool }

// One board of 2400, whose part 2 is order 1's first piece of 600. Part 3 is the rest, from 603 on.
// It has a flaw, and call 2 is to cut the second piece from it.
fn honest_save() -> List<u8> {
  var yard = Yard.new(Settings { kerf: 3, min_offcut: 300, max_overtakes: 2 })
  _ = yard.add_board(1, 2400)
  _ = yard.place_order([Line { material: 1, length: 600, count: 2 }])
  _ = yard.next()
  _ = yard.finish(1)
  _ = yard.report_flaw(Tag { board: 1, part: 3 }, 1000, 1100)
  _ = yard.next()
  yard.save()
}

fn sealed(contents: [u8]) -> List<u8> { concat([crc.crc32(0, contents).be_bytes(), contents]) }

fn forged(change: fn(edit RawYard)) -> List<u8> {
  var raw = bytes.try_decode<RawYard>(honest_save()[4..]) else panic("RawYard has a yard's fields")
  change(edit raw)
  sealed(bytes.encode(raw))
}

fn forged_board(change: fn(edit RawBoard)) -> List<u8> {
  forged((edit yard) => change(edit yard.stock.boards[0]))
}

fn is_refused(saved: [u8]) -> Bool {
  _ = Yard.restore(saved) catch e { return e == :bad_save }
  false
}

fn span(start: Int, end: Int) -> RawSpan { RawSpan { start, end } }

test "a forged save is accepted if it keeps the rules, so the others are refused for breaking them" {
  expect forged((edit _) => {}) == honest_save()
  expect not is_refused(forged((edit yard) => yard.queue.orders[0].times_overtaken = 2))
  expect not is_refused(forged_board((edit board) => board.flaws.push(span(600, 603))))
  expect not is_refused(forged_board((edit board) => board.parts[3].span = span(600, 2397)))
}

test "a save is refused if a board doesn't add up" {
  off_by = each(-1, 1)
  expect is_refused(forged_board((edit board) => board.length += off_by))
  expect is_refused(forged_board((edit board) => board.blade_loss += off_by))
  expect is_refused(forged_board((edit board) => board.parts[3].span.start += off_by))
  expect is_refused(forged_board((edit board) => _ = board.parts.swap_remove(3)))
}

test "a save is refused if it adds up by counting wood twice, or wood that isn't there" {
  moved = each(span(599, 2396), span(604, 2401))
  expect is_refused(forged_board((edit board) => board.parts[3].span = moved))
}

test "a save is refused if it would give a tag out twice" {
  expect is_refused(forged_board((edit board) => board.last_part = 2))
}

test "a save is refused if a customer's piece includes a flaw" {
  flaw = each(span(0, 1), span(599, 700), span(0, 2400))
  expect is_refused(forged_board((edit board) => board.flaws.push(flaw)))
}

test "a save is refused if a customer has what they didn't order" {
  expect is_refused(forged((edit yard) => yard.queue.orders[0].lines[0].length = 601))
  expect is_refused(forged_board((edit board) => board.material = 2))

  (order, index) = each((0, 0), (2, 0), (1, -1), (1, 1), (Int.min_value(), 0))
  nobody = Place.customer(LineId { order, index })
  expect is_refused(forged_board((edit board) => board.parts[2].place = nobody))
}

test "a save may have a count above the limit, which could have been lowered, but it rises no more" {
  count = each(3, Int.max_value())
  var yard = Yard.restore(forged((edit raw) => raw.queue.orders[0].times_overtaken = count))
  _ = yard.report_flaw(Tag { board: 1, part: 3 }, 0, 1797)
  _ = yard.add_board(2, 2400)
  _ = yard.place_order([Line { material: 2, length: 600, count: 1 }])
  expect yard.next() is :needs_wood(want) and want.line.order == 1
  expect yard.order(1).times_overtaken == count
}

test "a trim that's too far past its flaw is revised, even if the save tells of no new blade" {
  piece = Piece { line: LineId { order: 1, index: 0 }, length: 600 }
  (mark, number) = each((1103, 2), (1104, 3))
  var yard =
    Yard.restore(forged((edit raw) => raw.open_calls[0].action = :trim(Trim { mark, piece })))
  expect yard.next() is :call(call) and call.number == number
}

test "a save is refused if it would give a call's number out twice" {
  expect is_refused(forged((edit yard) => yard.last_call = 1))
  expect is_refused(forged((edit yard) => yard.open_calls += copy yard.open_calls))
}

test "a save is refused if a call doesn't fit its wood" {
  too_long = Piece { line: LineId { order: 1, index: 0 }, length: 1798 }
  action = each(Action.cut(too_long), :hand_over(too_long))
  expect is_refused(forged((edit yard) => yard.open_calls[0].action = action))
}

test "a save is refused if a number makes no sense" {
  expect is_refused(forged((edit yard) => yard.saw.kerf = -1))
  expect is_refused(forged((edit yard) => yard.saw.min_offcut = 0))
  expect is_refused(forged((edit yard) => yard.queue.orders[0].lines[0].owed = -1))
  expect is_refused(forged((edit yard) => yard.queue.orders[0].times_overtaken = -1))
  expect is_refused(forged_board((edit board) => board.flaws.push(span(1000, 999))))
}

test "a save is refused if its checksum covers too little or too much" {
  contents = honest_save()[4..].list()
  for size in 0..contents.size { expect is_refused(sealed(contents[..size])) }
  expect is_refused(sealed(concat([contents, contents])))
}

test "a save with any one bit changed and sealed again is refused, or can be worked to the end" {
  var contents = honest_save()[4..].list()
  var accepted = 0
  for bit in 0..8 * contents.size {
    contents[bit / 8] ^= u8(1 << (bit % 8))
    saved = sealed(contents)
    contents[bit / 8] ^= u8(1 << (bit % 8))

    var yard = Yard.restore(saved) catch :bad_save { continue }
    accepted += 1
    while yard.next() is :call(call) { _ = yard.finish(call.number) }
    ledger = yard.ledger(1)
    expect ledger.pieces + ledger.blade_loss + ledger.scrap + ledger.remainder == 2400
  }

  expect accepted > 0
}
