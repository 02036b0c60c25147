// Chooses which piece to cut next, and from which wood. No plan is kept between calls, so there's
// none to repair when a customer arrives or a split turns up.

import ./board { Material }
import ./forecast { Saw, Source, Supply }
import ./queue { Queue, Want }
import ./span { Distance, Length }
import ./stock { Run }

// How many waiting pieces of a material are looked at when its wood is chosen. This bounds the time
// that a call takes, and not the queue.
const pieces_in_view = 256

pub data Choice { want: Want, run: Run }

// Returns none if there's no wood for any order whose turn it may be.
pub fn choose(saw: Saw, queue: Queue, runs: [Run]) -> Choice? {
  reach = Reach.of(runs)
  wants = queue.wants().filter(want => reach.covers(want))
  first = try wants.first()
  if not queue.may_serve(first.line) { return none }
  find_wood(saw, first, wants, runs)
}

fn find_wood(saw: Saw, want: Want, wants: [Want], runs: [Run]) -> Choice? {
  waiting = next_pieces(want.material, wants)
  chosen = try waiting.find(want)
  candidates = runs.filter(run => run.wood.material == want.material)
  forecast = try Supply.new(saw, candidates).best_for(waiting.map(piece => piece.length), chosen)

  // A run that starts at the labeled end needs no trim.
  alike = candidates.filter(run => Source.of(run) == forecast.source)
  Choice { want, run: try alike.min_by(run => run.span.start) }
}

// Returns a material's wants in order, each repeated for every piece that it's owed.
fn next_pieces(material: Material, wants: [Want]) -> List<Want> {
  var pieces = List<Want>()
  for want in wants {
    if want.material == material {
      pieces.grow_by(min(want.count, pieces_in_view - pieces.size), want)
    }
  }

  pieces
}

// The longest piece that the rack could give of each material.
pub type Reach { longest: Map<Material, Distance> }

pub fn Reach.of(runs: [Run]) -> Reach {
  var longest = Map<Material, Distance>()
  for run in runs {
    edit length = longest.get_or_insert(run.wood.material, 0)
    length = max(length, run.span.length())
  }

  Reach { longest }
}

pub fn Reach.covers(self, want: Want) -> Bool {
  @longest.get(want.material) is some(length) and length >= want.length
}
