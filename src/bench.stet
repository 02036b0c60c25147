// Decides where the wood on the bench goes: to a customer, to the rack or to the scrap bin.
part of saw

// Gives the wood to the line if it may have it. Returns whether that completed the order.
fn Yard.offer(edit self, tag: Tag, line: LineId, reach: Reach) -> Bool {
  proved require @stock.part_at(tag)?.place == :rack
  claim if (old @stock).label(tag) is some(found) {
    is_due = (old @queue).may_serve(line, reach)
      and (old @queue).was_ordered(line, found.material, found.length)
      and misses_flaws(old @stock, tag, 0, found.length)
    @stock.owner(tag) == if is_due { some(line) } else { none }
  }

  claim identical(self, old self)
    or (@stock.label(tag)?.place == :customer(line) and @queue.has_served(line, reach, old @queue))
  claim @stock.only_moved(tag, old @stock)

  wood = @stock.label(tag) else panic("the wood on the bench has a label")
  if not @may_give(wood, Span { start: 0, end: wood.length }, line, reach) { return false }
  @stock.give(tag, line)
  @queue.serve(line, reach)
  not @queue.orders[line.order - 1].is_open()
}

// Scraps wood that isn't a customer's and isn't worth racking. Returns its label either way.
fn Yard.put_away(edit self, tag: Tag) -> Label {
  claim identical(@queue, old @queue)
  claim result.place is :scrap or (old @stock).label(tag) == result
  claim @stock.label(tag) == result
  claim if (old @stock).part_at(tag)?.place == :rack {
    @is_sorted(result)
  } else {
    identical(self, old self)
  }

  claim every other: Tag { @is_useful(other) == (old self).is_useful(other) }
  claim @stock.only_moved(tag, old @stock)

  wood = @stock.label(tag) else panic("the wood on the bench has a label")
  if wood.place is not :rack or @is_worth_racking(wood, @queue.wants()) { return wood }
  @stock.scrap(tag)
  Label { ..wood, place: :scrap }
}

fn Yard.is_worth_racking(self, wood: Label, wants: [Want]) -> Bool {
  proved require @is_on_rack(wood) and @queue.are_all_wants(wants)
  claim result == @is_useful(wood.tag)

  if @stock.is_whole_board(wood.tag) { return true }
  clear = @stock.longest_clear(wood.tag)
  clear >= @saw.min_offcut
    or wants.any(want => want.material == wood.material and want.length <= clear)
}
