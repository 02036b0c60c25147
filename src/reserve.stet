// While the rack has a separate board or offcut for each waiting piece of a material, this keeps it
// so. It goes by counts, so unlike a forecast it sees the whole queue.

import ./queue { Want }
import ./span { Distance, Length, Span }
import ./stock { Run }

// Returns the lengths above `piece` that have no wood to spare, longest first: just as many labels
// would give that length as there are pieces that need it or more. Returns none if the pieces can't
// all have their own wood. `labels` has each label's runs, and all is of one material.
pub fn scarce_lengths(labels: [[Run]], wants: [Want], piece: Length) -> List<Length>? {
  var woods = labels.map(longest_of)
  woods.sort_by_int(length => -length)

  // The longest pieces are paired off with the longest wood.
  var scarce = List<Length>(), paired = 0
  for want in wants.sorted_by(want => -want.length) {
    if want.count > woods.size - paired { return none }
    paired += want.count
    if woods.get(paired - 1) is some(last) and last < want.length { return none }
    if woods.get(paired) is some(next) and piece <= next < want.length { scarce.push(want.length) }
  }

  scarce
}

// Returns whether a piece can be cut from the start of this span, so that the label with these runs
// still gives every scarce length that it does now.
pub fn may_cut(length: Length, span: Span, runs: [Run], kerf: Distance, scarce: [Length]) -> Bool {
  if span.length() < length { return false }
  if scarce.is_empty() { return true }
  longest = longest_of(runs)
  needed = scarce.get(scarce.partition_point(other => other > longest)) else return true
  piece = Span { start: span.start, end: span.start + length }
  runs.any(run => {
    max(run.span.ahead_of(piece, kerf).length(), run.span.past(piece, kerf).length()) >= needed
  })
}

fn longest_of(runs: [Run]) -> Distance { runs.map(run => run.span.length()).max() else 0 }
