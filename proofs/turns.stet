// The code judges turns by a `Reach`, and the claims by the records. These show that they agree.
part of saw

proof fn order_waits_by_reach(yard: Yard, number: Int, reach: Reach) {
  require yard.queue.has_order(number)

  spec order = yard.queue.orders[number - 1]

  require yard.has_reach(reach) or not (order.agrees_to_wait and is_unfilled(order))

  claim order.is_waiting(reach) == yard.has_waiting_line(number)

  prove every index, line in order.lines {
    yard.is_waiting(LineId { order: number, index })
      == (not order.is_canceled
        and line.owed > 0
        and (not order.agrees_to_wait or reach.covers(line.material, line.length)))
  }
}

proof fn orders_wait_by_reach(yard: Yard, reach: Reach) {
  claim every at, order in yard.queue.orders {
    if yard.has_reach(reach) or not (order.agrees_to_wait and is_unfilled(order)) {
      order.is_waiting(reach) == yard.has_waiting_line(at + 1)
    }
  } by {
    order_waits_by_reach(yard, at + 1, reach)
  }
}

proof fn turn_by_reach(yard: Yard, line: LineId, reach: Reach) {
  require yard.is_judged_by(line, reach)
  claim yard.queue.may_serve(line, reach) == yard.is_in_turn(line)
}
