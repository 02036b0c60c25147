// One board, and what has become of every part of it. The spans that its methods take and return
// are measured along a part, from the end that has its label. Those that it stores are measured
// along the original board, so a flaw stays put however the board is cut.

import bytes { Bytes }

import ./span { Distance, Length, Span, all_clear_without_flaws }

// The counter's code for a species, grade and cross-section. Only equal codes are interchangeable.
pub type Material = Int

// Names a line of an order, by its index in the lines that were placed.
pub data LineId { order: Int, index: Int }

// Where a part of a board belongs.
pub type Place = rack | scrap | customer(LineId)

// Where a board's length has gone. The last four add up to the first.
pub data Ledger { original: Int, pieces: Int, blade_loss: Int, scrap: Int, remainder: Int }

// A leftover is an offcut that was made before the yard kept records, or on another saw.
pub type Origin = new | leftover

pub data Part { span: Span, place: Place } where span.start < span.end

pub type Board {
  pub readonly material: Material,
  pub readonly length: Length,
  pub readonly origin: Origin,
  // A part's number is never used again once it's cut, so an old label can't name the wrong wood.
  pub readonly parts: Map<Int, Part>,
  last_part: Int = 1,
  pub readonly flaws: List<Span> = [],
  pub readonly blade_loss: Distance = 0,
}
  // **Every board adds up,** and no wood is counted twice.
  claim @parts.values().sum(part => part.span.length()) + @blade_loss == @length
  claim every number, part in @parts { number <= @last_part and part.span.end <= @length }
  // allow(slow-guard): a real board has at most some hundreds of parts.
  claim every number, part in @parts {
    every other_number, other in @parts { number == other_number or part.span.avoids(other.span) }
  }
  // **No customer's piece includes a reported flaw.**
  // allow(slow-guard): a real board has few flaws.
  claim every _, part in @parts {
    if part.place is :customer(_) {
      every flaw in @flaws { flaw.end <= part.span.start or part.span.end <= flaw.start }
    }
  }

pub Board is Bytes

// Returns a board that's on the rack, as part 1.
pub fn Board.new(material: Material, length: Length, origin: Origin = :new) -> Board {
  var parts = Map<Int, Part>()
  parts[1] = Part { span: Span { start: 0, end: length }, place: :rack }
  Board { material, length, origin, parts }
}

// Returns whether it could still be sold as it came from the mill.
pub fn Board.is_whole(self) -> Bool { @origin is :new and @parts.has(1) and @flaws.is_empty() }

pub spec fn Board.pieces_held(self, line: LineId) -> Int {
  @parts.values().count(part => part.place == :customer(line))
}

// **Each length is in its own column of the ledger.**
pub spec fn Board.is_booked_in(self, ledger: Ledger) -> Bool {
  parts = @parts.values()
  ledger.pieces == parts.sum(part => part.length_if(part.place is :customer(_)))
    and ledger.scrap == parts.sum(part => part.length_if(part.place is :scrap))
    and ledger.remainder == parts.sum(part => part.length_if(part.place is :rack))
    and ledger.blade_loss == @blade_loss
}

spec fn Part.length_if(self, is_counted: Bool) -> Int {
  if is_counted { @span.end - @span.start } else { 0 }
}

pub fn Board.ledger(self) -> Ledger {
  claim result.original == @length
  claim result.pieces + result.blade_loss + result.scrap + result.remainder == @length
  claim @is_booked_in(result)

  parts = @parts.values()
  var pieces: Distance = 0, scrap: Distance = 0, remainder: Distance = 0
  for at, part in parts {
    invariant pieces == parts[..at].sum(done => done.length_if(done.place is :customer(_)))
    invariant scrap == parts[..at].sum(done => done.length_if(done.place is :scrap))
    invariant remainder == parts[..at].sum(done => done.length_if(done.place is :rack))
    invariant pieces + scrap + remainder == parts[..at].sum(counted => counted.span.length())

    match part.place {
      :customer(_) => pieces += part.span.length()
      :scrap => scrap += part.span.length()
      :rack => remainder += part.span.length()
    }
  }

  Ledger { original: @length, pieces, blade_loss: @blade_loss, scrap, remainder }
}

pub fn Board.has_span(self, number: Int, span: Span) -> Bool {
  @parts.get(number) is some(part) and span.end <= part.span.length()
}

// Returns whether the part reaches over this span, and has no flaw there.
pub fn Board.is_clear(self, number: Int, span: Span) -> Bool {
  if not @has_span(number, span) { return false }
  along_board = @parts[number].along_board(span)
  @flaws.all(flaw => flaw.avoids(along_board))
}

// Returns whether a flaw in the part ends at the mark, or at most `slack` before it.
pub fn Board.has_flaw_near(self, number: Int, mark: Length, slack: Distance) -> Bool {
  part = @parts.get(number) else return false
  @flaws.any(flaw => max(mark - slack, 1) <= flaw.end - part.span.start <= mark)
}

pub fn Board.clear_runs(self, number: Int) -> List<Span> {
  proved require @parts.has(number)
  claim every run in result { @is_clear(number, run) and run.start < run.end }
  claim every run in result {
    run.start == 0 or any flaw in @flaws { flaw.end == @parts[number].span.start + run.start }
  }

  claim every at in 1..result.size { result[at - 1].end <= result[at].start }
  claim every length: Length {
    @parts[number].span.has_clear(@flaws, length)
      == any run in result { length <= run.end - run.start }
  }

  span = @parts[number].span
  if @flaws.is_empty() {
    proof all_clear_without_flaws(span, @flaws)
    return [Span { start: 0, end: span.length() }]
  }

  span.clear_runs(@flaws)
    .map(run => Span { start: run.start - span.start, end: run.end - span.start })
}

// Turns a span of a part into sawdust. Returns the numbers of the wood before the blade and after
// it, where there is any, and leaves both on the rack.
pub fn Board.cut(edit self, number: Int, blade: Span) -> (Int?, Int?) {
  proved require @has_span(number, blade) and @parts[number].place is :rack
  claim every line: LineId { @pieces_held(line) == (old self).pieces_held(line) }

  part = @parts[number]
  lost = part.along_board(blade)
  @parts.swap_remove(number)
  @blade_loss += lost.length()
  front = add_part(edit @parts, edit @last_part, Span { start: part.span.start, end: lost.start })
  rest = add_part(edit @parts, edit @last_part, Span { start: lost.end, end: part.span.end })
  (front, rest)
}

fn add_part(edit parts: Map<Int, Part>, edit last_part: Int, span: Span) -> Int? {
  if span.length() == 0 { return none }
  last_part += 1
  parts[last_part] = Part { span, place: :rack }
  last_part
}

pub fn Board.send(edit self, number: Int, place: Place) {
  proved require @parts.has(number)
  proved require if place is :customer(_) {
    @is_clear(number, Span { start: 0, end: @parts[number].span.length() })
  }

  @parts[number].place = place
}

pub spec fn Board.has_no_pieces(self) -> Bool {
  every _, part in @parts { part.place is not :customer(_) }
}

// Returns a copy in which the customers' pieces are scrap.
pub fn Board.without_pieces(self) -> Board {
  claim result.has_no_pieces()

  var board = copy self
  for number, part in @parts {
    invariant every other, now in board.parts {
      now.place is not :customer(_) or (_rest.has(other) and @parts.get(other) == now)
    }

    if part.place is :customer(_) { board.send(number, :scrap) }
  }

  board
}

// Records a flaw in a part. If that part was a customer's piece, it goes back on the rack.
pub fn Board.add_flaw(edit self, number: Int, flaw: Span) {
  proved require @has_span(number, flaw)

  edit part = @parts[number]
  if part.place is :customer(_) { part.place = :rack }
  @flaws.push_unique(part.along_board(flaw))
}

fn Part.along_board(self, span: Span) -> Span {
  proved require span.end <= @span.length()

  Span { start: @span.start + span.start, end: @span.start + span.end }
}
