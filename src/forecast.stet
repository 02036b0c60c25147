// Chooses the wood for a piece by looking ahead. It tries each likely length of wood, plays out the
// other waiting pieces of that material, and sees which leaves the rack worth the most.

import ./board { Material }
import ./span { Distance, Length, Span }
import ./stock { Run, Tag }
import ./stretch { Kind, Pile, Stretch }
import ./way { Way }

// How many different offcuts are tried for a piece, and how many different whole boards.
const stretches_to_try = 16

// An offcut may never find a buyer, so it counts for less than the same length of whole board.
const offcut_discount = 0.5

pub data Saw { kerf: Distance, min_offcut: Length }

// How a forecast picks the wood for the pieces after the first.
type Habit =
  // This opens the fewest boards, but may spend a long offcut on short pieces.
  | offcuts_first
  | tightest_first

// What's expected to follow from cutting a piece in this way.
pub data Forecast {
  way: Way,
  // The position of the first waiting piece that's then left without wood.
  first_short: Size? = none,
  short_count: Size = 0,
  worth_used: F64 = 0.0,
  // The length of each whole board that's cut into.
  boards_opened: List<Distance> = [],
}

pub fn Forecast.has_wood_for_all(self) -> Bool { @short_count == 0 }

// Less is better. Finding wood for the earliest pieces matters most, and then for as many as
// possible.
fn Forecast.shortfall(self) -> (Int, Size) { (-(@first_short else Int.max_value()), @short_count) }

// Returns the forecast with the least shortfall. A tie goes to the one that's listed first.
pub fn best_of(forecasts: [Forecast]) -> read Forecast? {
  forecasts.min_by(forecast => forecast.shortfall())
}

// The clear wood of one material, less what wouldn't give the shortest waiting piece.
pub type Supply {
  saw: Saw,
  shortest: Length,
  offcuts: Pile,
  boards: Pile,
  crowded: List<Crowded>,
  ids: Frozen<Map<Crowded, Size>>,
}

pub fn Supply.new(saw: Saw, material: Material, runs: [Run], shortest: Length) -> Supply {
  usable = runs.filter(run => run.wood.material == material and run.span.length() >= shortest)
  var offcuts = List<Stretch>(), boards = List<Stretch>()
  var crowded = List<Crowded>(), ids = Map<Crowded, Size>()
  for at, run in usable {
    length = run.span.length()
    if run.is_whole_board {
      boards.push(Stretch { length, kind: :whole_board })
    } else if are_close(usable.get(at - 1), run, saw.kerf)
        or are_close(run, usable.get(at + 1), saw.kerf) {
      offcuts.push(Stretch { length, kind: :crowded(crowded.size) })
      ids[Crowded { wood: run.wood.tag, span: run.span }] = crowded.size
      crowded.push(Crowded { wood: run.wood.tag, span: run.span })
    } else {
      offcuts.push(Stretch { length, kind: :offcut })
    }
  }

  Supply {
    saw,
    shortest,
    offcuts: Pile.new(offcuts, shortest),
    boards: Pile.new(boards, shortest),
    crowded,
    ids: Frozen.of(ids),
  }
}

// Forecasts the likeliest of these ways to cut `waiting[chosen]` first, by one habit after another
// until there's wood for all. Each habit's forecasts are listed with those that save the most wood
// first, and then the tightest offcut.
pub fn Supply.try_ways(self, ways: [Way], waiting: [Length], chosen: Size) -> List<Forecast> {
  require chosen < waiting.size
  claim every forecast in result { ways.has(forecast.way) }
  claim if result.is_empty() { ways.is_empty() }

  likely = @likeliest(ways)
  var forecasts = List<Forecast>()
  for habit in Habit.all {
    var played = likely.map(way => play_out(copy self, way, habit, waiting, chosen))
    played.sort_by(forecast => forecast.worth_used)
    forecasts.append(played)
    if forecasts.any(forecast => forecast.has_wood_for_all()) { break }
  }

  forecasts
}

// Cuts the chosen piece in this way, and then the others in turn, from the wood that the habit
// picks.
fn play_out(
  take supply: Supply,
  way: Way,
  habit: Habit,
  waiting: [Length],
  chosen: Size,
) -> Forecast {
  require chosen < waiting.size
  claim result.way == way

  var forecast = Forecast { way }
  first = supply.take_run(way.run)
  forecast.add_cut(first, supply.cut(first, way.margin, waiting[chosen]))
  for at, piece in waiting {
    if at == chosen { continue }
    if supply.take_for(piece, habit) is some(next) {
      forecast.add_cut(next, supply.cut(next, supply.margin_for(next, piece), piece))
    } else {
      forecast.first_short = forecast.first_short else at
      forecast.short_count += 1
    }
  }

  forecast
}

fn Forecast.add_cut(edit self, stretch: Stretch, worth_used: F64) {
  @worth_used += worth_used
  if stretch.kind is :whole_board { @boards_opened.push(stretch.length) }
}

// Returns one way for each of the tightest offcuts, and then for each of the tightest whole boards.
fn Supply.likeliest(self, ways: [Way]) -> List<Way> {
  claim every way in result { ways.has(way) }
  claim if result.is_empty() { ways.is_empty() }

  var offcuts = List<(Stretch, Way)>(), boards = List<(Stretch, Way)>()
  for way in ways {
    edit found = if way.run.is_whole_board { boards } else { offcuts }
    if found.get(stretches_to_try - 1) is some((last, _)) and last.length < way.run.span.length() {
      continue
    }

    stretch = @stretch_of(way.run)
    at = found.partition_point(((other, _)) => other.rank() < stretch.rank())
    if found.get(at) is some((alike, rival)) and alike == stretch {
      // A run that starts at the labeled end needs no trim.
      if (way.margin, way.run.span.start) < (rival.margin, rival.run.span.start) {
        found[at] = (stretch, way)
      }
    } else {
      found.insert(at, (stretch, way))
      found.truncate(stretches_to_try)
    }
  }

  (offcuts + boards).map(((_, way)) => way)
}

fn Supply.stretch_of(self, run: Run) -> Stretch {
  length = run.span.length()
  if run.is_whole_board { return Stretch { length, kind: :whole_board } }
  id = @ids.get(Crowded { wood: run.wood.tag, span: run.span })
  Stretch { length, kind: if id is some(found) { :crowded(found) } else { :offcut } }
}

fn Supply.take_run(edit self, run: Run) -> Stretch {
  stretch = @stretch_of(run)
  if run.is_whole_board { @boards.remove(stretch) } else { @offcuts.remove(stretch) }
  stretch
}

fn Supply.take_for(edit self, piece: Length, habit: Habit) -> Stretch? {
  if habit is :tightest_first
      and @boards.tightest(piece) is some(board)
      and @offcuts.tightest(piece) is some(offcut)
      and board.length < offcut.length {
    return @boards.take_tightest(piece)
  }

  @offcuts.take_tightest(piece) else @boards.take_tightest(piece)
}

// Cuts a piece from a stretch that has been taken, starting `margin` into it, and returns how much
// less the rack is worth for that.
fn Supply.cut(edit self, stretch: Stretch, margin: Distance, piece: Length) -> F64 {
  if piece > stretch.length - margin { panic("a piece fits its stretch") }
  if stretch.kind is :crowded(id) { @cut_crowded(id, margin, piece) }
  spare = stretch.length - margin - piece
  if spare <= @saw.kerf { return @worth(stretch) }

  kind: Kind = if stretch.kind is :whole_board { :offcut } else { stretch.kind }
  rest = Stretch { length: spare - @saw.kerf, kind }
  @offcuts.add(rest)
  @worth(stretch) - @worth(rest)
}

// An offcut that's only just long enough to rack is worth nothing, so those get used up first.
fn Supply.worth(self, stretch: Stretch) -> F64 {
  if stretch.kind is :whole_board { return F64(stretch.length) }
  offcut_discount * F64(max(stretch.length - @saw.min_offcut, 0))
}

// A run that's less than a blade's width from another, so that cutting one may shorten the other.
data Crowded { wood: Tag, span: Span }

fn are_close(first: Run?, second: Run?, kerf: Distance) -> Bool {
  first is some(before)
    and second is some(after)
    and before.wood.tag == after.wood.tag
    and after.span.start - before.span.end < kerf
}

// Returns how far into its stretch a piece would start, to spare the run before it if there's room.
fn Supply.margin_for(self, stretch: Stretch, piece: Length) -> Distance {
  :crowded(at) = stretch.kind else return 0
  run = @crowded_run(at)
  before = @crowded.get(at - 1) else return 0
  if before.wood != run.wood or before.span.length() < @shortest { return 0 }
  spaced = run.span.past(before.span, @saw.kerf)
  if spaced.length() >= piece { spaced.start - run.span.start } else { 0 }
}

// The blade takes its width on both sides of the piece, from whichever runs lie there.
fn Supply.cut_crowded(edit self, at: Size, margin: Distance, length: Length) {
  Crowded { wood, span } = @crowded_run(at)
  if length > span.length() - margin { panic("a piece fits its stretch") }
  piece = Span { start: span.start + margin, end: span.start + margin + length }
  @crowded[at].span = span.past(piece, @saw.kerf)
  for before in reverse 0..at {
    if @crowded[before].wood != wood { break }
    @shorten(before, @crowded[before].span.ahead_of(piece, @saw.kerf))
  }

  for after in at + 1..@crowded.size {
    if @crowded[after].wood != wood { break }
    @shorten(after, @crowded[after].span.past(piece, @saw.kerf))
  }
}

fn Supply.shorten(edit self, at: Size, span: Span) {
  proved require at < @crowded.size
  claim @crowded.size == old @crowded.size

  was = Stretch { length: @crowded[at].span.length(), kind: :crowded(at) }
  if span.length() == was.length or was.length < @shortest { return }
  @crowded[at].span = span
  @offcuts.remove(was)
  @offcuts.add(Stretch { ..was, length: span.length() })
}

fn Supply.crowded_run(self, at: Size) -> Crowded {
  @crowded.get(at) else panic("a stretch comes from its own supply")
}
