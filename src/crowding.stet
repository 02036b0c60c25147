// The blade reaches across a flaw that's narrower than itself, so cutting one clear run can shorten
// the next. A run that's that close to another is called crowded. This follows those runs through a
// forecast's cuts. Most racks have none.

import ./span { Distance, Length, Span }
import ./stock { Run, Tag }
import ./stretch { Pile, Stretch }

// A crowded run's id is its position in both of these. One label's runs are together, and in order.
pub type Crowding {
  kerf: Distance,
  // Where each run is on the rack. All of the forecasts share this.
  racked: Frozen<Set<(Tag, Span)>>,
  // What the cuts so far have left of each.
  spans: List<Span>,
} where spans.size == racked.size

pub fn Crowding.new(crowded: [read Run], kerf: Distance) -> Crowding {
  racked = Set.of(crowded.map(run => (run.wood.tag, run.span)))
  spans = racked.map(((_, span)) => span)
  Crowding { kerf, racked: Frozen.of(racked), spans }
}

// Returns whether the run at this position is less than a blade's width from one beside it.
pub fn is_crowded(runs: [read Run], at: Size, kerf: Distance) -> Bool {
  are_close(runs.get(at - 1), runs.get(at), kerf) or are_close(runs.get(at), runs.get(at + 1), kerf)
}

fn are_close(first: read Run?, second: read Run?, kerf: Distance) -> Bool {
  first is some(before)
    and second is some(after)
    and before.wood.tag == after.wood.tag
    and after.span.start - before.span.end < kerf
}

pub fn Crowding.reset_to(edit self, uncut: Crowding) {
  if not uncut.spans.is_empty() { self = uncut }
}

// Returns the crowded runs in the order of their ids.
pub fn Crowding.stretches(self) -> List<Stretch> {
  List.filled_by(@spans.size, id => Stretch { length: @spans[id].length(), kind: :crowded(id) })
}

// Returns none if the run isn't crowded.
pub fn Crowding.id_of(self, run: Run) -> Size? { @racked.position((run.wood.tag, run.span)) }

// Returns how far into its run a piece should start. That's enough to spare the run before it, if
// there's room and that run would still give the `shortest` waiting piece.
pub fn Crowding.margin_for(self, id: Size, piece: Length, shortest: Length) -> Distance {
  run = @span(id)
  if not @is_same_wood(id - 1, id) or @spans[id - 1].length() < shortest { return 0 }
  spaced = run.past(@spans[id - 1], @kerf)
  if spaced.length() >= piece { spaced.start - run.start } else { 0 }
}

// Cuts a piece from a run, starting `margin` into it. The blade takes its width on both sides of
// the piece, so this also shortens whichever of the other `offcuts` lie there.
pub fn Crowding.cut(edit self, id: Size, margin: Distance, length: Length, edit offcuts: Pile) {
  run = @span(id)
  if length > run.length() - margin { panic("a piece fits its stretch") }
  piece = Span { start: run.start + margin, end: run.start + margin + length }
  @spans[id] = run.past(piece, @kerf)
  for before in reverse 0..id {
    if not @is_same_wood(before, id) { break }
    @shorten(before, @spans[before].ahead_of(piece, @kerf), edit offcuts)
  }

  for after in id + 1..@spans.size {
    if not @is_same_wood(after, id) { break }
    @shorten(after, @spans[after].past(piece, @kerf), edit offcuts)
  }
}

fn Crowding.shorten(edit self, id: Size, left: Span, edit offcuts: Pile) {
  proved require id < @spans.size
  claim @spans.size == old @spans.size

  was = Stretch { length: @spans[id].length(), kind: :crowded(id) }
  if left.length() == was.length { return }
  @spans[id] = left
  offcuts.remove(was)
  offcuts.add(Stretch { ..was, length: left.length() })
}

fn Crowding.span(self, id: Size) -> Span {
  @spans.get(id) else panic("a stretch comes from its own supply")
}

fn Crowding.is_same_wood(self, other: Int, id: Size) -> Bool {
  proved require other < @spans.size and id < @spans.size

  other >= 0 and @racked.key_at(other).0 == @racked.key_at(id).0
}
