// Says how many boards it would take at the very least, however cleverly they were cut.

import ./span { Distance, Length }

// Returns none if no number of these boards would do. The pieces are of one material, and `runs`
// has the length of each of its clear runs on the rack.
pub fn fewest_boards(pieces: [Length], runs: [Distance], board: Length, kerf: Distance) -> Int? {
  (in_order, runs_in_order) = (pieces.sorted(), runs.sorted())
  var fewest = 0
  for at, shortest in in_order {
    if in_order.get(at - 1) == shortest { continue }
    long_runs = runs_in_order[runs_in_order.partition_point(run => run < shortest)..]
    for unit in [1, i128(shortest) + kerf] {
      ruler = Ruler { shortest, unit, kerf }
      var lacking = in_order[at..].sum(piece => ruler.measure(piece))
      for run in reverse long_runs {
        if lacking <= 0 { break }
        lacking -= ruler.measure(run)
      }

      if lacking <= 0 { continue }
      if board < shortest { return none }
      fewest = max(fewest, try Int.of((lacking - 1) / ruler.measure(board) + 1))
    }
  }

  fewest
}

// Measures wood in whole units, with a blade's width added, and ignores what's under `shortest`.
// Pieces lie a blade apart, so those from one run never measure more than the run did.
data Ruler { shortest: Length, unit: i128, kerf: Distance } where 1 <= unit <= i128(shortest) + kerf

fn Ruler.measure(self, length: Distance) -> i128 {
  if length < @shortest { return 0 }

  // Division is slow, and most lengths don't need it.
  spaced = i128(length) + @kerf
  if @unit == 1 { spaced } else if spaced < 2 * @unit { 1 } else { spaced / @unit }
}
