// The orders, what each is still owed, and whose turn it may be.

import bytes { Bytes }

import ./board { LineId, Material }
import ./reach { Reach }
import ./span { Length }

pub type Count = Int where it >= 0

// A line of an order, and how many of its pieces are still to be cut.
pub data OwedLine { material: Material, length: Length, owed: Count }

pub data Order {
  lines: List<OwedLine>,
  // How many pieces have gone to later orders while this one waited.
  times_overtaken: Count = 0,
  is_canceled: Bool = false,
  // Whether the customer agrees to wait for wood that's out of stock.
  agrees_to_wait: Bool = false,
}

// Returns whether it's neither complete nor canceled.
pub fn Order.is_open(self) -> Bool { not @is_canceled and @lines.any(line => line.owed > 0) }

// Returns whether it's open, and not just for lines that are on back order.
pub fn Order.is_waiting(self, reach: Reach) -> Bool {
  not @is_canceled and @lines.any(line => {
    line.owed > 0 and (not @agrees_to_wait or reach.covers(line.material, line.length))
  })
}

// Pieces that an order is owed.
pub data Want { line: LineId, material: Material, length: Length, count: Count }

// Orders are numbered from 1 as they arrive. One that's complete keeps its place, since a flaw in
// one of its pieces makes it wait again.
pub type Queue { pub readonly max_overtakes: Count, pub readonly orders: List<Order> = [] }
  // **An order is overtaken only a set number of times.** A count never rises past the limit, so
  // it's only above one that has since been lowered.
  claim every method {
    every at, order in @orders {
      order.times_overtaken <= max(@max_overtakes, (old @orders).get(at)?.times_overtaken else 0)
    }
  }
  claim every method except [set_max_overtakes] { @max_overtakes == old @max_overtakes }
  claim every method { @orders.size >= old @orders.size }
  // What was ordered never changes.
  claim every method {
    every at, order in old @orders {
      @orders[at].lines.size == order.lines.size and every index, line in order.lines {
        @orders[at].lines[index].material == line.material
          and @orders[at].lines[index].length == line.length
      }
    }
  }
  claim every method except [serve] {
    every at, order in old @orders { @orders[at].times_overtaken == order.times_overtaken }
  }

pub Queue is Bytes

pub fn Queue.new(max_overtakes: Count) -> Queue { Queue { max_overtakes } }

pub fn Queue.has_order(self, number: Int) -> Bool { 1 <= number <= @orders.size }

pub fn Queue.has_line(self, id: LineId) -> Bool {
  @has_order(id.order) and 0 <= id.index < @orders[id.order - 1].lines.size
}

pub fn Queue.line(self, id: LineId) -> OwedLine {
  proved require @has_line(id)

  @orders[id.order - 1].lines[id.index]
}

pub spec fn Queue.was_ordered(self, id: LineId, material: Material, length: Int) -> Bool {
  @has_line(id) and @line(id).material == material and @line(id).length == length
}

pub spec fn Queue.owed(self, id: LineId) -> Int {
  order = @orders.get(id.order - 1) else return 0
  order.lines.get(id.index)?.owed else 0
}

pub spec fn Queue.is_owed_to(self, id: LineId) -> Bool {
  @owed(id) > 0 and not @orders[id.order - 1].is_canceled
}

pub spec fn Queue.do_all_agree(self) -> Bool {
  every id: LineId {
    if @is_owed_to(id) { @orders[id.order - 1].agrees_to_wait }
  }
}

// The want is for a line that's owed pieces, and says just what that line still lacks.
pub spec fn Queue.is_owed(self, want: Want) -> Bool {
  @is_owed_to(want.line)
    and @was_ordered(want.line, want.material, want.length)
    and want.count == @owed(want.line)
}

// These are just the lines that are owed pieces, each with what it ordered.
pub spec fn Queue.are_all_wants(self, wants: [Want]) -> Bool {
  (every want in wants {
    @is_owed_to(want.line) and @was_ordered(want.line, want.material, want.length)
  })
    and every id: LineId {
      if @is_owed_to(id) {
        any want in wants { want.line == id }
      }
    }
}

// The line is owed one piece fewer, and just the earlier orders that waited are overtaken once
// more.
pub spec fn Queue.has_served(self, id: LineId, reach: Reach, was: Queue) -> Bool {
  was.has_line(id)
    and @has_line(id)
    and @line(id).owed == was.line(id).owed - 1
    and @orders.size == was.orders.size
    and every at, order in was.orders {
      is_overtaken = at + 1 < id.order and order.is_waiting(reach)
      @orders[at].times_overtaken == order.times_overtaken + Int(is_overtaken)
    }
}

// Returns whether the order may not be overtaken again.
pub fn Queue.is_at_limit(self, number: Int) -> Bool {
  @has_order(number) and @orders[number - 1].times_overtaken >= @max_overtakes
}

pub fn Queue.agrees_to_wait(self, number: Int) -> Bool {
  @has_order(number) and @orders[number - 1].agrees_to_wait
}

// Puts an order at the back, and returns its number.
pub fn Queue.add(edit self, take lines: List<OwedLine>) -> Int {
  @orders.push(Order { lines })
  @orders.size
}

pub fn Queue.cancel(edit self, number: Int) {
  proved require @has_order(number)

  @orders[number - 1].is_canceled = true
}

pub fn Queue.set_agrees_to_wait(edit self, number: Int, agrees: Bool) {
  proved require @has_order(number)

  @orders[number - 1].agrees_to_wait = agrees
}

// Orders keep their counts, even those that are above the new limit.
pub fn Queue.set_max_overtakes(edit self, max_overtakes: Count) { @max_overtakes = max_overtakes }

// Returns a queue of just the open orders, which are numbered afresh.
pub fn Queue.only_open(self) -> Queue {
  Queue { max_overtakes: @max_overtakes, orders: @orders.filter(order => order.is_open()) }
}

// Returns all that's owed, with the oldest order first, and each order's longest pieces first.
pub fn Queue.wants(self) -> List<Want> {
  claim @are_all_wants(result)
  claim every want in result { want.count == @line(want.line).owed and want.count >= 1 }
  claim every later, want in result {
    every earlier in result[..later] { earlier.line.order <= want.line.order }
  }

  var wants = List<Want>()
  for at, order in @orders {
    if order.is_canceled { continue }
    for index, line in order.lines {
      invariant every done: LineId {
        if @is_owed_to(done)
            and (done.order <= at or (done.order == at + 1 and done.index < index)) {
          any want in wants { want.line == done }
        }
      }

      if line.owed == 0 { continue }
      id = LineId { order: at + 1, index }
      wants.push(Want { line: id, material: line.material, length: line.length, count: line.owed })
    }
  }

  wants.sorted_by(want => (want.line.order, -want.length))
}

// Returns whether this line is owed `count` pieces, and can have them now without any earlier order
// being overtaken too often.
pub fn Queue.may_serve(self, id: LineId, reach: Reach, count: Count = 1) -> Bool {
  if not @has_line(id) or @orders[id.order - 1].is_canceled { return false }

  @line(id).owed >= count and @orders[..id.order - 1].all(earlier => {
    count <= @max_overtakes - earlier.times_overtaken or not earlier.is_waiting(reach)
  })
}

// Records that a line got one of its pieces. `reach` is that of the rack before the piece was cut.
pub fn Queue.serve(edit self, id: LineId, reach: Reach) {
  proved require @may_serve(id, reach)
  claim @has_served(id, reach, old self)
  claim every other: LineId { other == id or @owed(other) == (old self).owed(other) }

  for edit earlier in @orders[..id.order - 1] {
    if earlier.is_waiting(reach) { earlier.times_overtaken += 1 }
  }

  @orders[id.order - 1].lines[id.index].owed -= 1
}

// Records that one of a line's pieces was taken back.
pub fn Queue.owe_again(edit self, id: LineId) {
  proved require @has_line(id)

  edit line = @orders[id.order - 1].lines[id.index]
  line.owed = line.owed.checked_add(1) else panic("a line is never owed more than was ordered")
}
