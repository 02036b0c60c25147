fn owed(length: Length, count: Count) -> OwedLine { OwedLine { material: 1, length, owed: count } }

fn first_line(order: Int) -> LineId { LineId { order, index: 0 } }

fn no_wood() -> Reach { Reach.of([]) }

test "wants come by arrival, and then longest first" {
  var queue = Queue.new(2)
  for lines in [[owed(300, 1), owed(500, 1)], [owed(900, 1), owed(100, 1)]] { _ = queue.add(lines) }
  expect queue.wants().map(want => want.length) == [500, 300, 900, 100]
}

test "an order at its limit holds later ones back until it's served or canceled" {
  var queue = Queue.new(2)
  for count in [1, 1, 5] { _ = queue.add([owed(600, count)]) }
  expect queue.may_serve(first_line(3), no_wood(), 2)
    and not queue.may_serve(first_line(3), no_wood(), 3)

  queue.serve(first_line(3), no_wood())
  queue.serve(first_line(2), no_wood())
  expect queue.orders.map(order => order.times_overtaken) == [2, 1, 0]
  expect queue.may_serve(first_line(1), no_wood()) and not queue.may_serve(first_line(3), no_wood())

  if each(true, false) { queue.serve(first_line(1), no_wood()) } else { queue.cancel(1) }
  expect queue.may_serve(first_line(3), no_wood(), 4)
    and not queue.may_serve(first_line(1), no_wood())
}

test "an order that waits again keeps its place and its count" {
  var queue = Queue.new(1)
  for count in [1, 5] { _ = queue.add([owed(600, count)]) }
  for order in [2, 1, 2] { queue.serve(first_line(order), no_wood()) }
  queue.owe_again(first_line(1))
  expect queue.orders[0].times_overtaken == 1
  expect queue.may_serve(first_line(1), no_wood()) and not queue.may_serve(first_line(2), no_wood())
}

test "an order that's above a lowered limit keeps its count, and holds later ones back" {
  var queue = Queue.new(3)
  for count in [1, 5] { _ = queue.add([owed(600, count)]) }
  for _ in 0..2 { queue.serve(first_line(2), no_wood()) }
  queue.set_max_overtakes(each(0, 1, 2))
  expect queue.orders[0].times_overtaken == 2 and queue.is_at_limit(1)
  expect queue.may_serve(first_line(1), no_wood()) and not queue.may_serve(first_line(2), no_wood())

  queue.set_max_overtakes(3)
  expect queue.may_serve(first_line(2), no_wood())
    and not queue.may_serve(first_line(2), no_wood(), 2)
}
