// The rack as a forecast uses it up.

import ./board { Material }
import ./crowding { Crowding, is_crowded }
import ./forecast { Saw }
import ./span { Distance, Length }
import ./stock { Run }
import ./stretch { Kind, Pile, Stretch }

// An offcut may never find a buyer, so it counts for less than the same length of whole board.
const offcut_discount = 0.5

// How a forecast picks the wood for the pieces after the first.
pub type Habit =
  // This opens the fewest boards, but may spend a long offcut on short pieces.
  | offcuts_first
  | tightest_first

// The clear wood of one material, less what wouldn't give the `shortest` waiting piece.
pub type Supply { saw: Saw, shortest: Length, offcuts: Pile, boards: Pile, crowding: Crowding }

pub fn Supply.new(saw: Saw, material: Material, runs: [Run], shortest: Length) -> Supply {
  // This borrows the runs, since `filter` would copy them and a rack may have very many.
  var usable = List<read Run>()
  for run in runs {
    if run.wood.material == material and run.span.length() >= shortest { usable.push(run) }
  }

  var offcuts = List<Stretch>(), boards = List<Stretch>(), crowded = List<read Run>()
  for at, run in usable {
    if run.is_whole_board {
      boards.push(Stretch { length: run.span.length(), kind: :whole_board })
    } else if is_crowded(usable, at, saw.kerf) {
      crowded.push(run)
    } else {
      offcuts.push(Stretch { length: run.span.length(), kind: :offcut })
    }
  }

  crowding = Crowding.new(crowded, saw.kerf)
  Supply {
    saw,
    shortest,
    offcuts: Pile.new(offcuts + crowding.stretches(), shortest),
    boards: Pile.new(boards, shortest),
    crowding,
  }
}

// Undoes the cuts in a copy of `uncut`. That's quicker than making another copy.
pub fn Supply.reset_to(edit self, uncut: Supply) {
  @offcuts.reset_to(uncut.offcuts)
  @boards.reset_to(uncut.boards)
  @crowding.reset_to(uncut.crowding)
}

// Returns the stretch that stands for one of the rack's runs, before any cut.
pub fn Supply.stretch_of(self, run: Run) -> Stretch {
  length = run.span.length()
  if run.is_whole_board { return Stretch { length, kind: :whole_board } }
  if @crowding.id_of(run) is some(id) { return Stretch { length, kind: :crowded(id) } }
  Stretch { length, kind: :offcut }
}

pub fn Supply.take_run(edit self, run: Run) -> Stretch {
  stretch = @stretch_of(run)
  if run.is_whole_board { @boards.remove(stretch) } else { @offcuts.remove(stretch) }
  stretch
}

// Removes the stretch that the habit picks for this piece. An offcut wins a tie with a whole board.
pub fn Supply.take_for(edit self, piece: Length, habit: Habit) -> Stretch? {
  rival = if habit is :tightest_first { @boards.tightest(piece) } else { none }
  @offcuts.take_tightest(piece, at_most: rival?.length) else @boards.take_tightest(piece)
}

// Returns how far into a stretch the saw would start this piece.
pub fn Supply.margin_for(self, stretch: Stretch, piece: Length) -> Distance {
  if stretch.kind is :crowded(id) { @crowding.margin_for(id, piece, @shortest) } else { 0 }
}

// Cuts a piece from a stretch that has been taken, starting `margin` into it, and returns how much
// less the rack is worth for that.
pub fn Supply.cut(edit self, stretch: Stretch, margin: Distance, piece: Length) -> F64 {
  if piece > stretch.length - margin { panic("a piece fits its stretch") }
  if stretch.kind is :crowded(id) { @crowding.cut(id, margin, piece, edit @offcuts) }
  spare = stretch.length - margin - piece
  if spare <= @saw.kerf { return @worth(stretch) }

  kind: Kind = if stretch.kind is :whole_board { :offcut } else { stretch.kind }
  rest = Stretch { length: spare - @saw.kerf, kind }
  @offcuts.add(rest)
  @worth(stretch) - @worth(rest)
}

// An offcut that's only just long enough to rack is worth nothing, so those get used up first.
fn Supply.worth(self, stretch: Stretch) -> F64 {
  if stretch.kind is :whole_board { return F64(stretch.length) }
  offcut_discount * F64(max(stretch.length - @saw.min_offcut, 0))
}
