// The code judges turns by a `Reach`, and the claims by the records. These show that they agree.
part of saw

proof fn orders_wait_by_reach(yard: Yard, reach: Reach) {
  claim every at, order in yard.queue.orders {
    if yard.has_reach(reach) or not (order.agrees_to_wait and is_unfilled(order)) {
      order.is_waiting(reach) == yard.has_waiting_line(at + 1)
    }
  }
}

proof fn turn_by_reach(yard: Yard, line: LineId, reach: Reach) {
  require yard.is_judged_by(line, reach)
  claim yard.queue.may_serve(line, reach) == yard.is_in_turn(line)
}
