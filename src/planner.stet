// Chooses which piece to cut next, and from which wood.

import ./queue { Queue, Want }
import ./stock { Run }

pub data Choice { want: Want, run: Run }

pub fn fits(want: Want, run: Run) -> Bool {
  run.wood.material == want.material and run.span.length() >= want.length
}

// Returns none if there's no wood for any order whose turn it may be.
pub fn choose(queue: Queue, runs: [Run]) -> Choice? {
  want = try queue.wants().first_where(want => runs.any(run => fits(want, run)))
  if not queue.may_serve(want.line) { return none }
  run = try runs.filter(run => fits(want, run)).min_by(run => run.span.length())
  Choice { want, run }
}
