// Clear wood as a forecast sees it. That's mostly just a length, so wood that's alike is counted,
// and a large rack is quick to copy.

import ./span { Distance, Length }

pub type Kind =
  | whole_board
  | offcut
  // An offcut whose neighbors matter too. `Crowding` knows it by this id.
  | crowded(Size)

pub data Stretch { length: Distance, kind: Kind }

// Less is tighter. Of equal lengths, one that isn't crowded comes first. A forecast and the calls
// that follow it have to agree on this, or the calls could spoil wood that the forecast counted on.
pub fn Stretch.rank(self) -> (Distance, Int) {
  (@length, if @kind is :crowded(id) { id } else { -1 })
}

// It stays in its pile once it's used up.
data Lot { stretch: Stretch, count: Size }

// Either whole boards or offcuts, less those that wouldn't give the `shortest` piece. The lots are
// listed tightest last, so that adding a short remainder moves few of them.
pub type Pile { shortest: Length, lots: List<Lot> }

// Stretches of equal length have to be given in the order of their ranks.
pub fn Pile.new(take stretches: List<Stretch>, shortest: Length) -> Pile {
  stretches.reverse()
  stretches.sort_by_int(stretch => -stretch.length)
  var lots = List<Lot>()
  for at, stretch in stretches {
    invariant every lot in lots { lot.count <= at }

    if stretch.length < shortest { break }
    if lots.last()?.stretch != stretch { lots.push(Lot { stretch, count: 0 }) }
    lots[lots.size - 1].count += 1
  }

  Pile { shortest, lots }
}

pub fn Pile.reset_to(edit self, uncut: Pile) {
  @lots.clear()
  @lots.extend(uncut.lots)
}

// Returns the tightest stretch that would give this piece.
pub fn Pile.tightest(self, piece: Length) -> Stretch? { @lots[try @find_tightest(piece)].stretch }

// Removes the tightest stretch that would give this piece, unless it's longer than `at_most`.
pub fn Pile.take_tightest(edit self, piece: Length, at_most: Distance? = none) -> Stretch? {
  edit lot = @lots[try @find_tightest(piece)]
  if at_most is some(length) and lot.stretch.length > length { return none }
  lot.count -= 1
  lot.stretch
}

pub fn Pile.add(edit self, stretch: Stretch) {
  if stretch.length < @shortest { return }
  at = @place_of(stretch)
  if @lots.get(at)?.stretch != stretch { @lots.insert(at, Lot { stretch, count: 0 }) }
  @lots[at].count += 1
}

pub fn Pile.remove(edit self, stretch: Stretch) {
  if stretch.length < @shortest { return }
  at = @place_of(stretch)
  if not (@lots.get(at) is some(lot) and lot.stretch == stretch and lot.count > 0) {
    panic("a stretch comes from its own supply")
  }

  @lots[at].count -= 1
}

fn Pile.find_tightest(self, piece: Length) -> Size? {
  long_enough = @lots[..@lots.partition_point(lot => lot.stretch.length >= piece)]
  long_enough.find_last_where(lot => lot.count > 0)
}

// Returns where a stretch's lot is in the list, or would go.
fn Pile.place_of(self, stretch: Stretch) -> Size {
  @lots.partition_point(lot => lot.stretch.rank() > stretch.rank())
}
