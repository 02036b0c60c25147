// Chooses the wood for a piece by looking ahead. It tries each likely length of wood, plays out the
// other waiting pieces of that material, and sees which leaves the rack worth the most.

import ./board { Material }
import ./span { Distance, Length }
import ./stock { Run }

// How many lengths of offcut are tried for a piece, and how many of whole board, tightest first.
const lengths_to_try = 16

// An offcut may never find a buyer, so it counts for less than the same length of whole board.
const offcut_discount = 0.5

pub data Saw { kerf: Distance, min_offcut: Length }

// Clear wood, without regard to which board it's in.
pub data Source { is_whole_board: Bool, length: Distance }

// What's expected to follow from cutting a piece from `source`.
pub data Forecast {
  source: Source,
  // The position of the first waiting piece that's then left without wood.
  first_short: Size? = none,
  short_count: Size = 0,
  worth_used: F64 = 0.0,
}

// Less is better. Finding wood for the earliest pieces matters most, and then for as many as
// possible.
pub fn Forecast.shortfall(self) -> (Int, Size) {
  (-(@first_short else Int.max_value()), @short_count)
}

// How close the forecasts have come to running out of one kind of whole board. So long as one is
// always left, how many there are makes no difference to any choice.
pub data Watch { material: Material, length: Length, fewest_left: Size }

// How many clear runs there are of one length. It stays in its list once they're used up.
data Lot { length: Distance, count: Size }

// The clear runs of one material. They're listed longest first, so that adding a short remainder
// moves few of them.
pub type Supply { saw: Saw, material: Material, offcuts: List<Lot>, boards: List<Lot> }

pub spec fn Supply.has(self, source: Source) -> Bool {
  has_length(if source.is_whole_board { @boards } else { @offcuts }, source.length)
}

spec fn has_length(lots: [Lot], length: Int) -> Bool {
  any lot in lots { lot.length == length }
}

pub fn Supply.new(saw: Saw, material: Material, runs: [Run]) -> Supply {
  claim every source: Source {
    result.has(source) == any run in runs { Source.of(run) == source }
  }

  Supply { saw, material, offcuts: lots_of(runs, false), boards: lots_of(runs, true) }
}

fn lots_of(runs: [Run], is_whole_board: Bool) -> List<Lot> {
  claim every length: Distance {
    has_length(result, length)
      == any run in runs { Source.of(run) == Source { is_whole_board, length } }
  }

  var lengths = List<Distance>()
  for at, run in runs {
    invariant every length: Distance {
      lengths.has(length)
        == any done in runs[..at] { Source.of(done) == Source { is_whole_board, length } }
    }

    if run.is_whole_board == is_whole_board { lengths.push(run.span.length()) }
  }

  lengths.sort_by_int(length => -length)
  var lots = List<Lot>()
  for at, length in lengths {
    invariant every done: Distance { has_length(lots, done) == lengths[..at].has(done) }
    invariant every lot in lots { lot.count <= at }

    if lots.last()?.length != length { lots.push(Lot { length, count: 0 }) }
    lots[lots.size - 1].count += 1
  }

  lots
}

pub fn Source.of(run: Run) -> Source {
  Source { is_whole_board: run.is_whole_board, length: run.span.length() }
}

// Returns the best way to cut `waiting[chosen]` first. That's the one with the least shortfall, and
// then the one that saves the most wood. A tie goes to the tightest offcut.
pub fn Supply.best_for(self, waiting: [Length], chosen: Size, edit watch: Watch?) -> Forecast? {
  require chosen < waiting.size
  claim if result is some(best) { @has(best.source) and best.source.length >= waiting[chosen] }
  claim if result is none {
    every source: Source { not @has(source) or source.length < waiting[chosen] }
  }

  var forecasts = List<Forecast>()
  for source in @sources_for(waiting[chosen]) {
    forecasts.push(play_out(copy self, waiting, chosen, source, edit watch))
  }

  forecasts.min_by(forecast => (forecast.shortfall(), forecast.worth_used))
}

fn play_out(
  take supply: Supply,
  waiting: [Length],
  chosen: Size,
  source: Source,
  edit watch: Watch?,
) -> Forecast {
  require chosen < waiting.size
  claim result.source == source

  shortest = waiting.min() else waiting[chosen]
  _ = supply.take_tightest(source.length, source.is_whole_board)
    else panic("a source comes from its own supply")
  var forecast = Forecast { source, worth_used: supply.cut(source, waiting[chosen], shortest) }
  for at, length in waiting {
    if at == chosen { continue }
    if (supply.take_tightest(length, false) else supply.take_tightest(length, true))
        is some(tightest) {
      forecast.worth_used += supply.cut(tightest, length, shortest)
    } else {
      forecast.first_short = forecast.first_short else at
      forecast.short_count += 1
    }
  }

  if edit watch is some(seen) and seen.material == supply.material {
    left = supply.boards.first_where(lot => lot.length == seen.length)?.count else 0
    seen.fewest_left = min(seen.fewest_left, left)
  }

  forecast
}

fn Supply.sources_for(self, piece: Length) -> List<Source> {
  claim every source in result { @has(source) and source.length >= piece }
  claim if result.is_empty() {
    every source: Source { not @has(source) or source.length < piece }
  }

  var sources = List<Source>()
  for kinds_done, is_whole_board in [false, true] {
    invariant every source: Source {
      if sources.is_empty() and Int(source.is_whole_board) < kinds_done {
        not @has(source) or source.length < piece
      }
    }

    fitting = @lots(is_whole_board).filter(lot => lot.length >= piece)
    for lot in reverse fitting.last_items(lengths_to_try) {
      sources.push(Source { is_whole_board, length: lot.length })
    }
  }

  sources
}

// Removes the shortest whole board, or the shortest offcut, that has at least this length.
fn Supply.take_tightest(edit self, length: Distance, is_whole_board: Bool) -> Source? {
  edit lots = @lots(is_whole_board)
  at = try lots[..lots.partition_point(lot => lot.length >= length)].find_last_where(
    lot => lot.count > 0
  )
  lots[at].count -= 1
  Source { is_whole_board, length: lots[at].length }
}

// Cuts a piece from a source that has been taken, and returns how much less the rack is worth for
// it. The rest is only put back if the shortest waiting piece could use it.
fn Supply.cut(edit self, source: Source, piece: Length, shortest: Length) -> F64 {
  spare = source.length - piece
  if spare <= @saw.kerf { return @worth(source) }

  rest = Source { is_whole_board: false, length: spare - @saw.kerf }
  if rest.length >= shortest { @add_offcut(rest.length) }
  @worth(source) - @worth(rest)
}

// An offcut that's only just long enough to rack is worth nothing, so those get used up first.
fn Supply.worth(self, source: Source) -> F64 {
  if source.is_whole_board { return F64(source.length) }
  offcut_discount * F64(max(source.length - @saw.min_offcut, 0))
}

fn Supply.add_offcut(edit self, length: Distance) {
  at = @offcuts.partition_point(lot => lot.length > length)
  if @offcuts.get(at)?.length != length { @offcuts.insert(at, Lot { length, count: 0 }) }
  @offcuts[at].count += 1
}

fn Supply.lots(self, is_whole_board: Bool) -> edit List<Lot> {
  if is_whole_board { @boards } else { @offcuts }
}
