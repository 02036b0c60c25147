// Says how many boards it would take at the very least, however cleverly they were cut.

import ./span { Distance, Length }

// Returns none if no number of these boards would do. The pieces are of one material, and `runs`
// has the length of each of its clear runs on the rack.
pub fn fewest_boards(pieces: [Length], runs: [Distance], board: Length, kerf: Distance) -> Int? {
  var fewest = 0
  for shortest in Set.of(pieces) {
    for unit in [1, i128(shortest) + kerf] {
      ruler = Ruler { shortest, unit, kerf }
      var lacking = pieces.sum(piece => ruler.measure(piece))
      for run in runs {
        if lacking <= 0 { break }
        lacking -= ruler.measure(run)
      }

      if lacking <= 0 { continue }
      if board < shortest { return none }
      fewest = max(fewest, try Int.of((lacking - 1) / ruler.measure(board) + 1))
    }
  }

  fewest
}

// Measures wood in whole units, with a blade's width added, and ignores what's under `shortest`.
// Pieces lie a blade apart, so those from one run never measure more than the run did.
data Ruler { shortest: Length, unit: i128, kerf: Distance } where 1 <= unit <= i128(shortest) + kerf

fn Ruler.measure(self, length: Distance) -> i128 {
  if length < @shortest { 0 } else { (i128(length) + @kerf) / @unit }
}
