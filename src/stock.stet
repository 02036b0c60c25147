// All of the yard's boards, and the labels by which people know their parts.

import bytes { Bytes }

import ./board { Board, LineId, Material, Origin, Part, Place }
import ./span { Distance, Length, Span }

// Names one length of wood. Boards are numbered from 1, and one that hasn't been cut is part 1.
pub data Tag { board: Int, part: Int }

// What to print for a length of wood, and where to put it.
pub data Label { tag: Tag, material: Material, length: Length, place: Place }

// A stretch of racked wood that has no flaw, measured from the labeled end.
pub data Run { wood: Label, span: Span, is_whole_board: Bool }

pub type Stock { pub readonly boards: List<Board> = [] }
  // A line's count of pieces changes only with the piece that's given or taken back.
  claim every method except [give, scrap, add_flaw] {
    every line: LineId { @pieces_held(line) == (old self).pieces_held(line) }
  }

pub Stock is Bytes

// The spec functions read the records directly, so that a slip in the code can't change them too.
pub spec fn Stock.part_at(self, tag: Tag) -> Part? {
  board = try @boards.get(tag.board - 1)
  board.parts.get(tag.part)
}

// The line whose piece this is, if it's a customer's.
pub spec fn Stock.owner(self, tag: Tag) -> LineId? {
  if @part_at(tag)?.place is some(:customer(line)) { line } else { none }
}

pub spec fn Stock.pieces_held(self, line: LineId) -> Int {
  @boards.sum(board => board.pieces_held(line))
}

pub spec fn Stock.has_clear(self, tag: Tag, length: Int) -> Bool {
  @part_at(tag) is some(part) and part.span.has_clear(@boards[tag.board - 1].flaws, length)
}

// A flaw in this wood ends at the mark, or at most `slack` before it.
pub spec fn Stock.is_past_flaw(self, tag: Tag, mark: Int, slack: Int) -> Bool {
  opaque
  @part_at(tag) is some(part) and any flaw in @boards[tag.board - 1].flaws {
    part.span.start < flaw.end and 0 <= part.span.start + mark - flaw.end <= slack
  }
}

// It came from the mill, and has been neither cut nor found flawed.
pub spec fn Stock.is_as_milled(self, tag: Tag) -> Bool {
  @part_at(Tag { ..tag, part: 1 }) is not none
    and @boards[tag.board - 1].origin is :new
    and @boards[tag.board - 1].flaws.is_empty()
}

// All that has changed is where this one part belongs.
pub spec fn Stock.only_moved(self, tag: Tag, was: Stock) -> Bool {
  @boards.size == was.boards.size
    and @part_at(tag)?.span == was.part_at(tag)?.span
    and @has_same_blade_losses(was)
    and (every other: Tag { other == tag or @part_at(other) == was.part_at(other) })
    and every at, board in was.boards {
      now = @boards[at]
      now.material == board.material
        and now.length == board.length
        and now.origin == board.origin
        and identical(now.flaws, board.flaws)
    }
}

pub spec fn Stock.has_same_blade_losses(self, was: Stock) -> Bool {
  every at, board in @boards { board.blade_loss == (was.boards.get(at)?.blade_loss else 0) }
}

// The label says what the records do.
pub spec fn Stock.is_described_by(self, label: Label) -> Bool {
  part = @part_at(label.tag) else return false
  label.material == @boards[label.tag.board - 1].material
    and label.length == part.span.end - part.span.start
    and label.place == part.place
}

// Each line's count of pieces has changed only if this part has changed hands.
pub spec fn Stock.has_recounted(self, tag: Tag, was: Stock) -> Bool {
  every line: LineId {
    @pieces_held(line) - Int(@owner(tag) == line)
      == was.pieces_held(line) - Int(was.owner(tag) == line)
  }
}

// The wood at `tag` is gone. From `start` to `end` along it is blade loss, and what lay on either
// side of that is now `front` and `rest`.
pub spec fn Stock.was_sawn(
  self,
  was: Stock,
  tag: Tag,
  start: Int,
  end: Int,
  front: Tag?,
  rest: Tag?,
) -> Bool {
  span = was.part_at(tag)?.span else return false
  @part_at(tag) is none
    and @lies_at(front, tag.board, span.start, span.start + start)
    and @lies_at(rest, tag.board, span.start + end, span.end)
    and @boards.size == was.boards.size
    and every at, board in was.boards {
      @boards[at].blade_loss == board.blade_loss + if at + 1 == tag.board { end - start } else { 0 }
    }
}

spec fn Stock.lies_at(self, wood: Tag?, board: Int, start: Int, end: Int) -> Bool {
  tag = wood else return start == end
  tag.board == board
    and @part_at(tag) is some(part)
    and part.span.start == start
    and part.span.end == end
}

pub fn Stock.new() -> Stock { Stock {} }

pub fn Stock.add(edit self, material: Material, length: Length, origin: Origin) -> Label {
  claim @label(result.tag) == result

  @boards.push(Board.new(material, length, origin))
  Label { tag: Tag { board: @boards.size, part: 1 }, material, length, place: :rack }
}

pub fn Stock.has_board(self, number: Int) -> Bool { 1 <= number <= @boards.size }

// Returns none if there was never such a tag, or its wood has since been cut.
pub fn Stock.label(self, tag: Tag) -> Label? {
  claim (result is none) == (@part_at(tag) is none)
  claim if result is some(label) { label.tag == tag and @is_described_by(label) }

  if not @has_board(tag.board) { return none }
  board = @boards[tag.board - 1]
  part = try board.parts.get(tag.part)
  Label { tag, material: board.material, length: part.span.length(), place: part.place }
}

pub fn Stock.rack(self) -> List<Label> {
  claim every wood in result { @label(wood.tag) == wood and wood.place is :rack }
  claim every later, wood in result {
    every earlier in result[..later] { earlier.tag != wood.tag }
  }

  claim every tag: Tag {
    if @part_at(tag)?.place == :rack {
      any wood in result { wood.tag == tag }
    }
  }

  var rack = List<Label>()
  for at, board in @boards {
    for number, part in board.parts {
      invariant every done: Tag {
        if @part_at(done)?.place == :rack
            and (done.board <= at or (done.board == at + 1 and not _rest.has(done.part))) {
          any wood in rack { wood.tag == done }
        }
      }

      invariant every wood in rack {
        wood.tag.board <= at or (wood.tag.board == at + 1 and not _rest.has(wood.tag.part))
      }

      if part.place is not :rack { continue }
      tag = Tag { board: at + 1, part: number }
      rack.push(Label { tag, material: board.material, length: part.span.length(), place: :rack })
    }
  }

  rack
}

// Returns a stock of just these boards, which are numbered afresh. Their customers' pieces are
// booked as scrap, so that it can go with a different queue.
pub fn Stock.only_racks_of(self, numbers: Set<Int>) -> Stock {
  claim every board in result.boards { board.has_no_pieces() }

  var boards = List<Board>()
  for at, board in @boards {
    if numbers.has(at + 1) { boards.push(board.without_pieces()) }
  }

  Stock { boards }
}

pub fn Stock.is_whole_board(self, tag: Tag) -> Bool {
  @has_board(tag.board) and @boards[tag.board - 1].is_whole()
}

pub fn Stock.is_clear(self, tag: Tag, span: Span) -> Bool {
  @has_board(tag.board) and @boards[tag.board - 1].is_clear(tag.part, span)
}

pub fn Stock.has_flaw_near(self, tag: Tag, mark: Length, slack: Distance) -> Bool {
  claim result == @is_past_flaw(tag, mark, slack)

  @has_board(tag.board) and @boards[tag.board - 1].has_flaw_near(tag.part, mark, slack)
}

// Returns all of the wood that pieces can be cut from. One label's runs are together, and in order.
pub fn Stock.runs(self) -> List<Run> {
  claim every run in result {
    @label(run.wood.tag) == run.wood
      and run.wood.place is :rack
      and @is_clear(run.wood.tag, run.span)
  }

  claim every run in result {
    run.span.start == 0 or @is_past_flaw(run.wood.tag, run.span.start, 0)
  }

  claim are_in_order(result)
  claim every tag: Tag {
    if @part_at(tag)?.place == :rack { @is_covered_by(tag, result) }
  }

  claim every run in result {
    every length: Length {
      if length <= run.span.end - run.span.start { @has_clear(run.wood.tag, length) }
    }
  }

  var runs = List<Run>()
  rack = @rack()
  for at, wood in rack {
    invariant every done in rack[..at] { @is_covered_by(done.tag, runs) }
    invariant runs.is_empty() or rack[..at].has(runs[runs.size - 1].wood)

    is_whole_board = @is_whole_board(wood.tag)
    spans = @clear_spans(wood.tag)
    for index, span in spans {
      invariant every done in spans[..index] {
        any run in runs { run.wood == wood and run.span == done }
      }

      invariant if index == 0 {
        runs.is_empty() or rack[..at].has(runs[runs.size - 1].wood)
      } else {
        runs.last() is some(last) and last.wood == wood and last.span == spans[index - 1]
      }

      runs.push(Run { wood, span, is_whole_board })
    }
  }

  runs
}

// Where one label's runs are together, each ends before the next one starts.
pub spec fn are_in_order(runs: [Run]) -> Bool {
  every at, run in runs {
    if at > 0 and runs[at - 1].wood.tag == run.wood.tag {
      0 < runs[at - 1].span.end <= run.span.start
    }
  }
}

// Any clear length in this wood would fit in one of the runs.
pub spec fn Stock.is_covered_by(self, tag: Tag, runs: [Run]) -> Bool {
  every length: Length {
    if @has_clear(tag, length) {
      any run in runs {
        run.wood.tag == tag and length <= run.span.end - run.span.start
      }
    }
  }
}

pub fn Stock.longest_clear(self, tag: Tag) -> Distance {
  proved require @label(tag) is not none
  claim every length: Length { @has_clear(tag, length) == (length <= result) }

  @clear_spans(tag).map(span => span.length()).max() else 0
}

fn Stock.clear_spans(self, tag: Tag) -> List<Span> {
  proved require @label(tag) is not none
  claim every span in result { span.start == 0 or @is_past_flaw(tag, span.start, 0) }

  @boards[tag.board - 1].clear_runs(tag.part)
}

// Returns the new tags of the wood before the blade and after it, where there is any.
pub fn Stock.cut(edit self, tag: Tag, blade: Span) -> (Tag?, Tag?) {
  proved require @label(tag) is some(wood) and wood.place is :rack and blade.end <= wood.length
  claim if result.0 is some(made) { @label(made)?.place == :rack and result.1 != made }
  claim if result.1 is some(made) { @label(made)?.place == :rack }
  claim @was_sawn(old self, tag, blade.start, blade.end, result.0, result.1)
  claim every other: Tag {
    if result.0 == other or result.1 == other {
      (old self).part_at(other) is none
    } else {
      @part_at(other) == if other == tag { none } else { (old self).part_at(other) }
    }
  }

  (front, rest) = @boards[tag.board - 1].cut(tag.part, blade)
  (front.map(part => Tag { ..tag, part }), rest.map(part => Tag { ..tag, part }))
}

pub fn Stock.give(edit self, tag: Tag, line: LineId) {
  proved require @label(tag) is some(wood) and @is_clear(tag, Span { start: 0, end: wood.length })
  claim @only_moved(tag, old self) and @owner(tag) == line
  claim @has_recounted(tag, old self)

  @boards[tag.board - 1].send(tag.part, :customer(line))
}

pub fn Stock.scrap(edit self, tag: Tag) {
  proved require @label(tag) is not none
  claim @only_moved(tag, old self) and @part_at(tag)?.place == :scrap
  claim @has_recounted(tag, old self)

  @boards[tag.board - 1].send(tag.part, :scrap)
}

// Records a flaw. If the wood was a customer's piece, it goes back on the rack.
pub fn Stock.add_flaw(edit self, tag: Tag, flaw: Span) {
  proved require @label(tag) is some(wood) and flaw.end <= wood.length
  claim @has_recounted(tag, old self)

  @boards[tag.board - 1].add_flaw(tag.part, flaw)
}
