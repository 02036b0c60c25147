// Chooses the wood for a piece by looking ahead. It tries each likely length of wood, plays out the
// other waiting pieces of that material, and sees which leaves the rack worth the most.

import ./board { Material }
import ./span { Distance, Length, Span }
import ./stock { Run, Tag }
import ./way { Way }

// How many sources of offcut are tried for a piece, and how many of whole board, tightest first.
const sources_to_try = 16

// An offcut may never find a buyer, so it counts for less than the same length of whole board.
const offcut_discount = 0.5

pub data Saw { kerf: Distance, min_offcut: Length }

// Clear wood. Which board it's in only matters if it's one of the supply's `crowded` runs.
data Source { is_whole_board: Bool, length: Distance, crowded: Size? = none }

// A run that's less than a blade's width from another, so that cutting one may shorten the other.
data Crowded { wood: Tag, span: Span }

// How a forecast picks the wood for the pieces after the first.
type Habit =
  // This opens the fewest boards, but may spend a long offcut on short pieces.
  | offcuts_first
  | tightest_first

// What's expected to follow from cutting a piece in this way.
pub data Forecast {
  way: Way,
  // The position of the first waiting piece that's then left without wood.
  first_short: Size? = none,
  short_count: Size = 0,
  worth_used: F64 = 0.0,
  // The length of each whole board that's cut into.
  boards_opened: List<Distance> = [],
}

pub fn Forecast.has_wood_for_all(self) -> Bool { @short_count == 0 }

// Less is better. Finding wood for the earliest pieces matters most, and then for as many as
// possible.
fn Forecast.shortfall(self) -> (Int, Size) { (-(@first_short else Int.max_value()), @short_count) }

// Returns the forecast with the least shortfall. A tie goes to the one that's listed first.
pub fn best_of(forecasts: [Forecast]) -> read Forecast? {
  forecasts.min_by(forecast => forecast.shortfall())
}

// How many clear runs there are of one source. It stays in its list once they're used up.
data Lot { length: Distance, crowded: Size? = none, count: Size }

// The clear runs of one material, less the offcuts that wouldn't give the `shortest` waiting piece.
// The lots are listed tightest last, so that adding a short remainder moves few of them.
pub type Supply {
  saw: Saw,
  material: Material,
  shortest: Length,
  offcuts: List<Lot>,
  boards: List<Lot>,
  crowded: List<Crowded>,
}

pub fn Supply.new(saw: Saw, material: Material, runs: [Run], shortest: Length) -> Supply {
  usable = runs.filter(run => {
    run.wood.material == material and (run.is_whole_board or run.span.length() >= shortest)
  })

  var offcuts = List<Distance>(), boards = List<Distance>(), crowded = List<Crowded>()
  for at, run in usable {
    if run.is_whole_board {
      boards.push(run.span.length())
    } else if are_close(usable.get(at - 1), run, saw.kerf)
        or are_close(run, usable.get(at + 1), saw.kerf) {
      crowded.push(Crowded { wood: run.wood.tag, span: run.span })
    } else {
      offcuts.push(run.span.length())
    }
  }

  var lots = List<Lot>()
  for at, run in reverse crowded {
    lots.push(Lot { length: run.span.length(), crowded: at, count: 1 })
  }

  lots.append(lots_of(offcuts))
  lots.sort_by_int(lot => -lot.length)
  Supply { saw, material, shortest, offcuts: lots, boards: lots_of(boards), crowded }
}

fn are_close(first: Run?, second: Run?, kerf: Distance) -> Bool {
  first is some(before)
    and second is some(after)
    and before.wood.tag == after.wood.tag
    and after.span.start - before.span.end < kerf
}

fn lots_of(take lengths: List<Distance>) -> List<Lot> {
  lengths.sort_by_int(length => -length)
  var lots = List<Lot>()
  for at, length in lengths {
    invariant every lot in lots { lot.count <= at }

    if lots.last()?.length != length { lots.push(Lot { length, count: 0 }) }
    lots[lots.size - 1].count += 1
  }

  lots
}

// Less is tighter. Of equal runs, one that isn't crowded comes first. A forecast and the calls that
// follow it have to agree on this, or the calls could spoil wood that the forecast counted on.
fn rank(length: Distance, crowded: Size?) -> (Distance, Int) { (length, crowded else -1) }

// A way to cut the first piece, and the source that it takes.
data Opening { way: Way, source: Source }

// Forecasts the likeliest of these ways to cut `waiting[chosen]` first, by one habit after another
// until there's wood for all. Each habit's forecasts are listed with those that save the most wood
// first, and then the tightest offcut.
pub fn Supply.try_ways(self, ways: [Way], waiting: [Length], chosen: Size) -> List<Forecast> {
  require chosen < waiting.size
  claim every forecast in result { ways.has(forecast.way) }
  claim if result.is_empty() { ways.is_empty() }

  likely = @tightest(ways, false) + @tightest(ways, true)
  var forecasts = List<Forecast>()
  for habit in Habit.all {
    var played = likely.map(opening => play_out(copy self, habit, waiting, chosen, opening))
    played.sort_by(forecast => forecast.worth_used)
    forecasts.append(played)
    if forecasts.any(forecast => forecast.has_wood_for_all()) { break }
  }

  forecasts
}

fn play_out(
  take supply: Supply,
  habit: Habit,
  waiting: [Length],
  chosen: Size,
  opening: Opening,
) -> Forecast {
  require chosen < waiting.size
  claim result.way == opening.way

  Opening { way, source } = opening
  supply.remove(source)
  var forecast = Forecast { way }
  forecast.add_cut(source, supply.cut(source, way.margin, waiting[chosen]))
  for at, length in waiting {
    if at == chosen { continue }
    if supply.take_for(length, habit) is some(next) {
      forecast.add_cut(next, supply.cut(next, supply.margin_for(next, length), length))
    } else {
      forecast.first_short = forecast.first_short else at
      forecast.short_count += 1
    }
  }

  forecast
}

fn Forecast.add_cut(edit self, source: Source, worth_used: F64) {
  @worth_used += worth_used
  if source.is_whole_board { @boards_opened.push(source.length) }
}

// Returns a way for each of the tightest sources of whole board, or of offcut, tightest first.
fn Supply.tightest(self, ways: [Way], is_whole_board: Bool) -> List<Opening> {
  claim every opening in result { ways.has(opening.way) }
  claim if result.is_empty() {
    every way in ways { way.run.is_whole_board != is_whole_board }
  }

  var numbers = Map<Crowded, Size>()
  if not is_whole_board {
    for at, run in @crowded { numbers[run] = at }
  }

  var found = List<Opening>()
  for way in ways {
    (run, length) = (way.run, way.run.span.length())
    if run.is_whole_board != is_whole_board { continue }
    if found.get(sources_to_try - 1) is some(last) and last.source.length < length { continue }

    crowded = numbers.get(Crowded { wood: run.wood.tag, span: run.span })
    opening = Opening { way, source: Source { is_whole_board, length, crowded } }
    at = found.partition_point(
      other => rank(other.source.length, other.source.crowded) < rank(length, crowded)
    )
    if found.get(at) is some(alike) and alike.source == opening.source {
      // A run that starts at the labeled end needs no trim.
      if (way.margin, run.span.start) < (alike.way.margin, alike.way.run.span.start) {
        found[at] = opening
      }
    } else {
      found.insert(at, opening)
      found.truncate(sources_to_try)
    }
  }

  found
}

fn Supply.take_for(edit self, piece: Length, habit: Habit) -> Source? {
  if habit is :tightest_first
      and find_tightest(@boards, piece) is some(board)
      and find_tightest(@offcuts, piece) is some(offcut)
      and @boards[board].length < @offcuts[offcut].length {
    return @take_tightest(piece, true)
  }

  @take_tightest(piece, false) else @take_tightest(piece, true)
}

// Removes the shortest whole board, or the shortest offcut, that has at least this length.
fn Supply.take_tightest(edit self, length: Distance, is_whole_board: Bool) -> Source? {
  edit lots = @lots(is_whole_board)
  at = try find_tightest(lots, length)
  lots[at].count -= 1
  Source { is_whole_board, length: lots[at].length, crowded: lots[at].crowded }
}

fn find_tightest(lots: [Lot], length: Distance) -> Size? {
  lots[..lots.partition_point(lot => lot.length >= length)].find_last_where(lot => lot.count > 0)
}

// Returns how far into its source a piece would start, to spare the run before it if there's room.
fn Supply.margin_for(self, source: Source, piece: Length) -> Distance {
  at = source.crowded else return 0
  run = @crowded_run(at)
  before = @crowded.get(at - 1) else return 0
  if before.wood != run.wood or before.span.length() < @shortest { return 0 }
  spaced = run.span.past(before.span, @saw.kerf)
  if spaced.length() >= piece { spaced.start - run.span.start } else { 0 }
}

// Cuts a piece from a source that has been taken, and returns how much less the rack is worth for
// it.
fn Supply.cut(edit self, source: Source, margin: Distance, piece: Length) -> F64 {
  if piece > source.length - margin { panic("a piece fits its source") }
  if source.crowded is some(at) { @cut_crowded(at, margin, piece) }
  spare = source.length - margin - piece
  if spare <= @saw.kerf { return @worth(source) }

  rest = Source { ..source, is_whole_board: false, length: spare - @saw.kerf }
  @add_offcut(rest)
  @worth(source) - @worth(rest)
}

// The blade takes its width on both sides of the piece, from whichever runs lie there.
fn Supply.cut_crowded(edit self, at: Size, margin: Distance, length: Length) {
  Crowded { wood, span } = @crowded_run(at)
  if length > span.length() - margin { panic("a piece fits its source") }
  piece = Span { start: span.start + margin, end: span.start + margin + length }
  @crowded[at].span = span.past(piece, @saw.kerf)
  for before in reverse 0..at {
    if @crowded[before].wood != wood { break }
    @shorten(before, @crowded[before].span.ahead_of(piece, @saw.kerf))
  }

  for after in at + 1..@crowded.size {
    if @crowded[after].wood != wood { break }
    @shorten(after, @crowded[after].span.past(piece, @saw.kerf))
  }
}

fn Supply.shorten(edit self, at: Size, span: Span) {
  proved require at < @crowded.size
  claim @crowded.size == old @crowded.size

  was = Source { is_whole_board: false, length: @crowded[at].span.length(), crowded: at }
  if span.length() == was.length or was.length < @shortest { return }
  @crowded[at].span = span
  @remove(was)
  @add_offcut(Source { ..was, length: span.length() })
}

fn Supply.crowded_run(self, at: Size) -> Crowded {
  @crowded.get(at) else panic("a source comes from its own supply")
}

// An offcut that's only just long enough to rack is worth nothing, so those get used up first.
fn Supply.worth(self, source: Source) -> F64 {
  if source.is_whole_board { return F64(source.length) }
  offcut_discount * F64(max(source.length - @saw.min_offcut, 0))
}

fn Supply.add_offcut(edit self, source: Source) {
  if source.length < @shortest { return }
  at = place_of(source, @offcuts)
  if not (@offcuts.get(at) is some(lot) and lot.is_of(source)) {
    @offcuts.insert(at, Lot { length: source.length, crowded: source.crowded, count: 0 })
  }

  @offcuts[at].count += 1
}

fn Supply.remove(edit self, source: Source) {
  edit lots = @lots(source.is_whole_board)
  at = place_of(source, lots)
  if not (lots.get(at) is some(lot) and lot.is_of(source) and lot.count > 0) {
    panic("a source comes from its own supply")
  }

  lots[at].count -= 1
}

// Returns where a source's lot is in the list, or would go.
fn place_of(source: Source, lots: [Lot]) -> Size {
  lots.partition_point(lot => rank(lot.length, lot.crowded) > rank(source.length, source.crowded))
}

fn Lot.is_of(self, source: Source) -> Bool {
  @length == source.length and @crowded == source.crowded
}

fn Supply.lots(self, is_whole_board: Bool) -> edit List<Lot> {
  if is_whole_board { @boards } else { @offcuts }
}
