// While the rack has a separate board or offcut for each waiting piece of a material, this keeps it
// so. It goes by counts, so unlike a forecast it sees the whole queue.

import ./board { Material }
import ./queue { Want }
import ./span { Distance, Length, Span }
import ./stock { Run, are_in_order }

// Returns the runs of each of a material's labels.
pub fn labels_of(runs: [Run], material: Material) -> List<[Run]> {
  proved require are_in_order(runs)
  claim every label in result { is_one_label(label, runs, material) }
  claim every run in runs {
    if run.wood.material == material {
      any label in result { label.has(run) }
    }
  }

  var labels = List<[Run]>(), first = 0
  for at, run in runs {
    invariant first <= at
      and every same in runs[first..min(at + 1, runs.size)] { same.wood == runs[first].wood }
    invariant every done in runs[..first] {
      if done.wood.material == material {
        any label in labels { label.has(done) }
      }
    }

    if runs.get(at + 1)?.wood == run.wood { continue }
    if run.wood.material == material { labels.push(runs[first..at + 1]) }
    first = at + 1
  }

  labels
}

pub spec fn is_one_label(label: [Run], runs: [Run], material: Material) -> Bool {
  (every run in label { runs.has(run) and run.wood.material == material })
    and every at in 1..label.size { 0 < label[at - 1].span.end <= label[at].span.start }
}

// Returns whether each piece could have a board or an offcut to itself. `labels` has each label's
// runs, and all is of one material.
pub fn has_wood_for_each(labels: [[Run]], wants: [Want]) -> Bool {
  can_pair_off(wood_longest_first(labels), wants.sorted_by(want => -want.length))
}

// Returns the lengths above `piece` that have no wood to spare, longest first: just as many labels
// would give that length as there are pieces that need it or more.
pub fn scarce_lengths(labels: [[Run]], wants: [Want], piece: Length) -> List<Length> {
  // Some label is always free for the piece.
  claim if not result.is_empty() {
    any label in labels {
      piece <= longest_of(label) and every length in result { longest_of(label) < length }
    }
  }

  woods = wood_longest_first(labels)
  longest_first = wants.sorted_by(want => -want.length)

  // Once pieces have to share wood, counts can't say which of it to keep, and the forecasts decide.
  if not can_pair_off(woods, longest_first) { return [] }

  var scarce = List<Length>(), paired = 0
  for want in longest_first {
    paired += want.count
    if woods.get(paired) is some(next) and piece <= next < want.length { scarce.push(want.length) }
  }

  scarce
}

// Returns the longest piece that each label would give.
inline fn wood_longest_first(labels: [[Run]]) -> List<Distance> {
  var woods = labels.map(longest_of)
  woods.sort_by_int(length => -length)
  woods
}

// Pairs off the longest pieces with the longest wood, and returns whether they all fit. Both lists
// are longest first.
fn can_pair_off(woods: [Distance], wants: [Want]) -> Bool {
  claim if result { wants.sum(want => want.count) <= woods.size }

  var paired = 0
  for want in wants {
    if want.count > woods.size - paired { return false }
    paired += want.count
    if woods.get(paired - 1) is some(last) and last < want.length { return false }
  }

  true
}

// Returns whether a piece can be cut from the start of this span, so that the label with these runs
// still gives every scarce length that it does now.
pub fn may_cut(length: Length, span: Span, runs: [Run], kerf: Distance, scarce: [Length]) -> Bool {
  claim if result { length <= span.length() }
  claim if length <= span.length() and every other in scarce { longest_of(runs) < other } { result }

  if span.length() < length { return false }
  if scarce.is_empty() { return true }
  longest = longest_of(runs)
  needed = scarce.get(scarce.partition_point(other => other > longest)) else return true
  piece = Span { start: span.start, end: span.start + length }
  runs.any(run => {
    max(run.span.ahead_of(piece, kerf).length(), run.span.past(piece, kerf).length()) >= needed
  })
}

pub fn longest_of(runs: [Run]) -> Distance {
  claim result == 0 or any run in runs { run.span.length() == result }

  runs.max_by(run => run.span.length())?.span.length() else 0
}
