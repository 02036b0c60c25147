// Chooses the wood for a piece by looking ahead. It tries each likely length of wood, plays out the
// other waiting pieces of that material, and sees which leaves the rack worth the most.

import ./span { Distance, Length }
import ./stretch { Stretch }
import ./supply { Habit, Supply }
import ./way { Way }

// How many different offcuts are tried for a piece, and how many different whole boards.
const stretches_to_try = 16

// A yard saves this, and saved/ knows it by this module's name.
pub data Saw { kerf: Distance, min_offcut: Length }

// What's expected to follow from cutting a piece in this way.
pub data Forecast {
  way: Way,
  habit: Habit,
  // The position of the first waiting piece that's then left without wood.
  first_short: Size? = none,
  short_count: Size = 0,
  worth_used: F64 = 0.0,
  // The length of each whole board that's cut into.
  boards_opened: List<Distance> = [],
}

pub fn Forecast.has_wood_for_all(self) -> Bool { @short_count == 0 }

// Returns the best of the forecasts for one piece. A tie goes to the one that was tried first.
pub fn best_of(forecasts: [Forecast]) -> read Forecast? {
  forecasts.min_by(
    forecast => (
      // Finding wood for the earliest pieces matters most, and then for as many as possible.
      -(forecast.first_short else Int.max_value()),
      forecast.short_count,
      // These two are fallbacks, so they win only by finding wood for more, or for earlier, pieces.
      forecast.way.cuts_into_neighbor,
      forecast.habit is :tightest_first,
      forecast.worth_used,
    )
  )
}

// Forecasts the likeliest of these ways to cut `waiting[chosen]` first, by one habit after another
// until there's wood for all.
pub fn try_ways(supply: Supply, ways: [Way], waiting: [Length], chosen: Size) -> List<Forecast> {
  require chosen < waiting.size
  claim every forecast in result { ways.has(forecast.way) }
  claim if result.is_empty() { ways.is_empty() }

  likely = likeliest(supply, ways)
  var forecasts = List<Forecast>(), scratch = copy supply
  for habit in Habit.all {
    forecasts.reserve(likely.size)
    for way in likely {
      forecasts.push(play_out(edit scratch, way, habit, waiting, chosen))
      scratch.reset_to(supply)
    }

    if forecasts.any(forecast => forecast.has_wood_for_all()) { break }
  }

  forecasts
}

// Cuts the chosen piece in this way, and then the others in turn, from the wood that the habit
// picks.
fn play_out(
  edit supply: Supply,
  way: Way,
  habit: Habit,
  waiting: [Length],
  chosen: Size,
) -> Forecast {
  require chosen < waiting.size
  claim result.way == way

  var forecast = Forecast { way, habit }
  forecast.boards_opened.reserve(waiting.size)
  first = supply.take_run(way.run)
  forecast.add_cut(first, supply.cut(first, way.margin, waiting[chosen]))
  for at, piece in waiting {
    if at == chosen { continue }
    if supply.take_for(piece, habit) is some(next) {
      forecast.add_cut(next, supply.cut(next, supply.margin_for(next, piece), piece))
    } else {
      forecast.first_short = forecast.first_short else at
      forecast.short_count += 1
    }
  }

  forecast
}

fn Forecast.add_cut(edit self, stretch: Stretch, worth_used: F64) {
  @worth_used += worth_used
  if stretch.kind is :whole_board { @boards_opened.push(stretch.length) }
}

// Returns one way for each of the tightest offcuts, and then for each of the tightest whole boards.
fn likeliest(supply: Supply, ways: [Way]) -> List<Way> {
  claim every way in result { ways.has(way) }
  claim if result.is_empty() { ways.is_empty() }

  var offcuts = List<(Stretch, Way)>(), boards = List<(Stretch, Way)>()
  for way in ways {
    edit found = if way.run.is_whole_board { boards } else { offcuts }
    if found.get(stretches_to_try - 1) is some((last, _)) and last.length < way.run.span.length() {
      continue
    }

    stretch = supply.stretch_of(way.run)
    at = found.partition_point(((other, _)) => other.rank() < stretch.rank())
    if found.get(at) is some((alike, rival)) and alike == stretch {
      // A run that starts at the labeled end needs no trim.
      if (way.margin, way.run.span.start) < (rival.margin, rival.run.span.start) {
        found[at] = (stretch, way)
      }
    } else {
      found.insert(at, (stretch, way))
      found.truncate(stretches_to_try)
    }
  }

  (offcuts + boards).map(((_, way)) => way)
}
