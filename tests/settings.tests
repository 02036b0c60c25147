// Changing the blade, the shortest offcut and the limit while the yard is at work.
import /saw { Settings, Yard }
import /src/board { Ledger }
import ./helpers {
  describe, describe_call, has_filled, next_call, oak, oak_pieces, pieces, pine, serve_all, tag,
  usual, wanted, work, yard_with,
}

fn Yard.set_kerf(edit self, kerf: Int) { @change_settings(Settings { ..@settings(), kerf }) }

fn Yard.set_min_offcut(edit self, min_offcut: Int) {
  @change_settings(Settings { ..@settings(), min_offcut })
}

fn Yard.set_limit(edit self, max_overtakes: Int) {
  @change_settings(Settings { ..@settings(), max_overtakes })
}

fn Yard.is_held_up_at(edit self, count: Int) -> Bool {
  @next() == :needs_wood(wanted(1, oak_pieces(900))) and @order(1).times_overtaken == count
}

// Order 1 has no wood, and order 2 has plenty.
fn yard_without_oak() -> Yard {
  var yard = yard_with([4800, 4800, 4800])
  for line in [oak_pieces(900), pieces(600, 6)] { _ = yard.place_order([line]) }
  yard
}

// The call is to trim at 103, which is 2 past the end of a crack.
fn yard_at_trim() -> Yard {
  var yard = yard_with([2400])
  _ = yard.report_flaw(tag(1), 100, 101)
  _ = yard.place_order([pieces(2000)])
  expect describe_call(next_call(edit yard)) == "trim 1.1 at 103"
  yard
}

test "a new yard's settings can be read" { expect Yard.new(usual).settings() == usual }

test "settings are changed all together or not at all, and last across a restart" {
  var yard = Yard.new(usual)
  expect yard.settings() == Settings { kerf: 3, min_offcut: 300, max_overtakes: 3 }
  changed = Settings { kerf: 5, min_offcut: 400, max_overtakes: 1 }
  yard.change_settings(changed)

  (kerf, min_offcut, max_overtakes) = each((2, 0, 1), (-1, 200, 2), (2, 200, -1))
  expect yard.change_settings(Settings { kerf, min_offcut, max_overtakes }) fails :bad_settings
  expect yard.settings() == changed and Yard.restore(yard.save()).settings() == changed
}

test "giving the same settings again leaves the call, and all else, as it was" {
  var yard = yard_with([2400])
  _ = yard.place_order([pieces(900)])
  call = next_call(edit yard)
  before = yard.save()
  yard.change_settings(usual)
  expect next_call(edit yard) == call and yard.save() == before
}

test "later cuts lose the new blade's width, and earlier ones keep their losses" {
  var yard = yard_with([2400])
  _ = yard.place_order([pieces(900)])
  expect work(edit yard) == ["set and cut 900 from 1.1: 900 to order 1, rack 1497"]
  yard.set_kerf(5)
  _ = yard.place_order([pieces(600)])
  expect work(edit yard) == ["set and cut 600 from 1.3: 600 to order 2, rack 892"]
  expect yard.ledger(1)
    == Ledger { original: 2400, pieces: 1500, blade_loss: 8, scrap: 0, remainder: 892 }
}

test "a cut that's on the screen stands, and loses the width that's set when it's reported" {
  var yard = yard_with([2400])
  _ = yard.place_order([pieces(900)])
  call = next_call(edit yard)
  (kerf, lost) = each((0, 0), (5, 5), (Int.max_value(), 1500))
  yard.set_kerf(kerf)
  expect next_call(edit yard) == call and yard.finish(call.number).completes_order
  expect yard.ledger(1).blade_loss == lost and yard.ledger(1).remainder == 1500 - lost
}

test "a cut stands for a wider blade, even if that spoils an exact fit" {
  var yard = yard_with([1803])
  _ = yard.place_order([pieces(900, 2)])
  call = next_call(edit yard)
  yard.set_kerf(5)
  expect next_call(edit yard) == call
  expect describe(yard.finish(call.number)) == "900 to order 1, rack 898"
  expect yard.next() == :needs_wood(wanted(1, pieces(900)))
}

fn trim_with_blade(kerf: Int) -> Text {
  var yard = yard_at_trim()
  yard.set_kerf(kerf)
  call = next_call(edit yard)
  "call {call.number}, {describe_call(call)}: {describe(yard.finish(call.number))}"
}

test trim_with_blade {
  0   => "call 2, trim 1.1 at 101: scrap 101, rack 2299"
  1   => "call 2, trim 1.1 at 101: scrap 100, rack 2299"
  2   => "call 2, trim 1.1 at 102: scrap 100, rack 2298"
  3   => "call 1, trim 1.1 at 103: scrap 100, rack 2297"
  5   => "call 2, trim 1.1 at 105: scrap 100, rack 2295"
  200 => "call 2, trim 1.1 at 300: scrap 100, rack 2100"
}

test "a trim that's revised for a narrower blade can still be reported, and loses that width" {
  var yard = yard_at_trim()
  yard.set_kerf(1)
  if each(false, true) { yard = Yard.restore(yard.save()) }
  expect next_call(edit yard).number == 2
  expect describe(yard.finish(1)) == "scrap 102, rack 2297" and yard.ledger(1).blade_loss == 1
}

test "a trim gets a new number even if the blade is changed straight back" {
  var yard = yard_at_trim()
  for kerf in [5, 3] { yard.set_kerf(kerf) }
  call = next_call(edit yard)
  expect call.number == 2 and describe_call(call) == "trim 1.1 at 103"
  expect describe(yard.finish(1)) == "scrap 100, rack 2297"
  expect yard.finish(2) fails :closed_call
}

test "a trim is worked out afresh for a wider blade, which spares an exact fit" {
  var yard = yard_with([2400])
  _ = yard.report_flaw(tag(1), 500, 503)
  for length in [1500, 500] { _ = yard.place_order([pieces(length)]) }
  expect describe_call(next_call(edit yard)) == "trim 1.1 at 503"
  yard.set_kerf(5)
  if each(false, true) { yard = Yard.restore(yard.save()) }
  expect describe_call(next_call(edit yard)) == "trim 1.1 at 505"
  _ = work(edit yard)
  expect has_filled(yard, [1, 2])
  expect yard.ledger(1)
    == Ledger { original: 2400, pieces: 2000, blade_loss: 10, scrap: 0, remainder: 390 }
}

test "after a change of blade, a trim is what it would have been with that blade from the start" {
  (first, second) = (each(0, 1, 3, 5), each(0, 2, 4, 9))
  var yard = yard_with([each(2004, 2400)], Settings { ..usual, kerf: first })
  _ = yard.report_flaw(tag(1), 500, 500 + each(1, 3, 4))
  for length in [1500, 500] { _ = yard.place_order([pieces(length)]) }
  var from_start = copy yard
  from_start.set_kerf(second)

  under_way = next_call(edit yard)
  yard.set_kerf(second)
  call = next_call(edit yard)
  expect call.action == next_call(edit from_start).action and next_call(edit yard) == call
  expect (call.number == under_way.number) == (first == second)
  expect yard.finish(under_way.number).rest is not none
}

test "an offcut that's now too short is discarded, and stays scrap" {
  var yard = yard_with([])
  for length in [350, 600] { _ = yard.add_offcut(pine, length) }
  yard.set_min_offcut(500)
  expect yard.rack().map(wood => wood.length) == [350, 600]
  expect work(edit yard) == ["discard 1.1: scrap 350"] and yard.next() == :idle

  yard.set_min_offcut(200)
  expect yard.label(tag(1)).place == :scrap and yard.add_offcut(pine, 250).place == :rack
}

test "an offcut that's now too short is still used for an order that it would do for" {
  var yard = yard_with([])
  _ = yard.add_offcut(pine, 350)
  _ = yard.place_order([pieces(320)])
  yard.set_min_offcut(500)
  expect work(edit yard) == ["set and cut 320 from 1.1: 320 to order 1, scrap 27"]
}

test "a discard is called off if its wood is worth racking again, but can still be reported" {
  var yard = yard_with([])
  _ = yard.add_offcut(pine, 350)
  yard.set_min_offcut(500)
  under_way = next_call(edit yard)
  yard.set_min_offcut(350)
  expect yard.next() == :idle and yard.label(tag(1)).place == :rack
  expect describe(yard.finish(under_way.number)) == "scrap 350"
}

test "a higher limit lets more pieces go ahead" {
  var yard = yard_without_oak()
  expect serve_all(edit yard) == [2, 2, 2] and yard.is_held_up_at(3)
  yard.set_limit(5)
  expect serve_all(edit yard) == [2, 2] and yard.is_held_up_at(5)
}

test "a limit of 0 holds up the saw at once" {
  var yard = yard_without_oak()
  yard.set_limit(0)
  expect yard.is_held_up_at(0)
}

test "a limit below an order's count holds up the saw until it's served, even after a restart" {
  var yard = yard_without_oak()
  _ = serve_all(edit yard)
  yard.set_limit(1)
  if each(false, true) { yard = Yard.restore(yard.save()) }
  expect yard.is_held_up_at(3)
  _ = yard.add_board(oak, 900)
  expect serve_all(edit yard) == [1, 2, 2, 2] and yard.order(1).times_overtaken == 3

  // Its piece comes back, and it still has its count.
  _ = yard.report_flaw(tag(4), 0, 900)
  _ = yard.place_order([pieces(600)])
  expect yard.is_held_up_at(3)
}

test "a cut that a lower limit puts out of turn is called off, and goes on the rack if it's made" {
  var yard = yard_without_oak()
  for _ in 0..2 { _ = yard.finish(next_call(edit yard).number) }
  under_way = next_call(edit yard)
  yard.set_limit(each(1, 2))
  if each(false, true) { expect yard.is_held_up_at(2) }
  expect describe(yard.finish(under_way.number)) == "rack 600, rack 2991"
  expect yard.is_held_up_at(2)
}
