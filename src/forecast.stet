// Chooses the wood for a piece by looking ahead. It tries each likely length of wood, plays out the
// other waiting pieces of that material, and sees which leaves the rack worth the most.

import ./board { Material }
import ./span { Distance, Length }
import ./stock { Run }

// How many lengths of offcut are tried for a piece, and how many of whole board, tightest first.
const lengths_to_try = 16

// An offcut may never find a buyer, so it counts for less than the same length of whole board.
const offcut_discount = 0.5

pub data Saw { kerf: Distance, min_offcut: Length }

// Clear wood, without regard to which board it's in.
data Source { is_whole_board: Bool, length: Distance }

// How a forecast picks the wood for the pieces after the first.
type Habit =
  // This opens the fewest boards, but may spend a long offcut on short pieces.
  | offcuts_first
  | tightest_first

// What's expected to follow from cutting a piece from the start of `run`.
pub data Forecast {
  run: Run,
  // The position of the first waiting piece that's then left without wood.
  first_short: Size? = none,
  short_count: Size = 0,
  worth_used: F64 = 0.0,
}

// Less is better. Finding wood for the earliest pieces matters most, and then for as many as
// possible.
pub fn Forecast.shortfall(self) -> (Int, Size) {
  (-(@first_short else Int.max_value()), @short_count)
}

// How close the forecasts have come to running out of one kind of whole board. So long as one is
// always left, how many there are makes no difference to any choice.
pub data Watch { material: Material, length: Length, fewest_left: Size }

// How many clear runs there are of one length. It stays in its list once they're used up.
data Lot { length: Distance, count: Size }

// The clear runs of one material. They're listed longest first, so that adding a short remainder
// moves few of them.
pub type Supply { saw: Saw, material: Material, offcuts: List<Lot>, boards: List<Lot> }

pub fn Supply.new(saw: Saw, material: Material, runs: [Run]) -> Supply {
  Supply { saw, material, offcuts: lots_of(runs, false), boards: lots_of(runs, true) }
}

fn lots_of(runs: [Run], is_whole_board: Bool) -> List<Lot> {
  var lengths = List<Distance>()
  for run in runs {
    if run.is_whole_board == is_whole_board { lengths.push(run.span.length()) }
  }

  lengths.sort_by_int(length => -length)
  var lots = List<Lot>()
  for at, length in lengths {
    invariant every lot in lots { lot.count <= at }

    if lots.last()?.length != length { lots.push(Lot { length, count: 0 }) }
    lots[lots.size - 1].count += 1
  }

  lots
}

fn Source.of(run: Run) -> Source {
  Source { is_whole_board: run.is_whole_board, length: run.span.length() }
}

// Returns the best of these runs to cut `waiting[chosen]` from first. That's the one with the least
// shortfall, and then the one that saves the most wood. A tie goes to the tightest offcut.
pub fn Supply.best_of(
  self,
  options: [Run],
  waiting: [Length],
  chosen: Size,
  edit watch: Watch?,
) -> Forecast? {
  require chosen < waiting.size
  claim if result is some(best) { options.has(best.run) } else { options.is_empty() }

  likely = tightest(options, false) + tightest(options, true)
  thrifty = try @best_by(:offcuts_first, likely, waiting, chosen, edit watch)
  if thrifty.short_count == 0 { return thrifty }

  sparing = try @best_by(:tightest_first, likely, waiting, chosen, edit watch)
  if sparing.shortfall() < thrifty.shortfall() { sparing } else { thrifty }
}

fn Supply.best_by(
  self,
  habit: Habit,
  options: [Run],
  waiting: [Length],
  chosen: Size,
  edit watch: Watch?,
) -> Forecast? {
  require chosen < waiting.size
  claim if result is some(best) { options.has(best.run) } else { options.is_empty() }

  var forecasts = List<Forecast>()
  for run in options {
    forecasts.push(play_out(copy self, habit, waiting, chosen, run, edit watch))
  }

  forecasts.min_by(forecast => (forecast.shortfall(), forecast.worth_used))
}

fn play_out(
  take supply: Supply,
  habit: Habit,
  waiting: [Length],
  chosen: Size,
  run: Run,
  edit watch: Watch?,
) -> Forecast {
  require chosen < waiting.size
  claim result.run == run

  source = Source.of(run)
  shortest = waiting.min() else waiting[chosen]
  _ = supply.take_tightest(source.length, source.is_whole_board)
    else panic("a source comes from its own supply")
  var forecast = Forecast { run, worth_used: supply.cut(source, waiting[chosen], shortest) }
  for at, length in waiting {
    if at == chosen { continue }
    if supply.take_for(length, habit) is some(next) {
      forecast.worth_used += supply.cut(next, length, shortest)
    } else {
      forecast.first_short = forecast.first_short else at
      forecast.short_count += 1
    }
  }

  if edit watch is some(seen) and seen.material == supply.material {
    left = supply.boards.first_where(lot => lot.length == seen.length)?.count else 0
    seen.fewest_left = min(seen.fewest_left, left)
  }

  forecast
}

// Returns a run of each of the shortest lengths of whole board, or of offcut, tightest first.
fn tightest(runs: [Run], is_whole_board: Bool) -> List<Run> {
  claim every run in result { runs.has(run) }
  claim if result.is_empty() {
    every run in runs { run.is_whole_board != is_whole_board }
  }

  var found = List<Run>()
  for run in runs {
    if run.is_whole_board != is_whole_board { continue }
    at = found.partition_point(other => other.span.length() < run.span.length())
    if found.get(at) is some(alike) and alike.span.length() == run.span.length() {
      // A run that starts at the labeled end needs no trim.
      if run.span.start < alike.span.start { found[at] = run }
    } else if at < lengths_to_try {
      found.insert(at, run)
      found.truncate(lengths_to_try)
    }
  }

  found
}

fn Supply.take_for(edit self, piece: Length, habit: Habit) -> Source? {
  if habit is :tightest_first
      and find_tightest(@boards, piece) is some(board)
      and find_tightest(@offcuts, piece) is some(offcut)
      and @boards[board].length < @offcuts[offcut].length {
    return @take_tightest(piece, true)
  }

  @take_tightest(piece, false) else @take_tightest(piece, true)
}

// Removes the shortest whole board, or the shortest offcut, that has at least this length.
fn Supply.take_tightest(edit self, length: Distance, is_whole_board: Bool) -> Source? {
  edit lots = @lots(is_whole_board)
  at = try find_tightest(lots, length)
  lots[at].count -= 1
  Source { is_whole_board, length: lots[at].length }
}

fn find_tightest(lots: [Lot], length: Distance) -> Size? {
  lots[..lots.partition_point(lot => lot.length >= length)].find_last_where(lot => lot.count > 0)
}

// Cuts a piece from a source that has been taken, and returns how much less the rack is worth for
// it. The rest is only put back if the shortest waiting piece could use it.
fn Supply.cut(edit self, source: Source, piece: Length, shortest: Length) -> F64 {
  spare = source.length - piece
  if spare <= @saw.kerf { return @worth(source) }

  rest = Source { is_whole_board: false, length: spare - @saw.kerf }
  if rest.length >= shortest { @add_offcut(rest.length) }
  @worth(source) - @worth(rest)
}

// An offcut that's only just long enough to rack is worth nothing, so those get used up first.
fn Supply.worth(self, source: Source) -> F64 {
  if source.is_whole_board { return F64(source.length) }
  offcut_discount * F64(max(source.length - @saw.min_offcut, 0))
}

fn Supply.add_offcut(edit self, length: Distance) {
  at = @offcuts.partition_point(lot => lot.length > length)
  if @offcuts.get(at)?.length != length { @offcuts.insert(at, Lot { length, count: 0 }) }
  @offcuts[at].count += 1
}

fn Supply.lots(self, is_whole_board: Bool) -> edit List<Lot> {
  if is_whole_board { @boards } else { @offcuts }
}
