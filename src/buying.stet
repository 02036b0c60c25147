// Works out how many boards to buy, by rehearsing purchases until one is just enough.
part of saw

// What to buy can only be asked while at most this many pieces are owed, in all materials.
const most_pieces_to_rehearse = 2000

// Returns how many new boards of this length to buy, so that every piece that's owed in this
// material gets cut, whether it's waiting or on back order. Zero means that the rack is enough.
// That's if every customer agrees to wait, the boards are all taken in before the next call is
// asked for, and from then on only finished calls are reported. If the delivery revises the call on
// the screen, the count is enough whether or not that's finished. With one fewer, some piece
// would go uncut in at least one of those cases.
export fn Yard.boards_to_buy(self, material: Material, length: Int) -> Int fails Problem {
  claim (fails :bad_length) == (length < 1)

  // **The saw's calls fill the lines with that many boards, and not with one fewer.**
  claim if succeeds {
    result >= 0 and @rehearse(material, length, result).is_filled
  }

  claim if succeeds and result > 0 {
    not @rehearse(material, length, result - 1).is_filled
      and not @rehearse(material, length, 0).is_filled
  }

  board = checked_length(length)

  // `plenty` is a board for each piece that would fit on one. The saw can't tell that from more.
  var owed = 0, plenty = 0
  for want in @queue.wants() {
    if want.count > most_pieces_to_rehearse - owed { fail :too_many_pieces }
    owed += want.count
    if want.material == material and want.length <= board { plenty += want.count }
  }

  fewest = @fewest_boards(material, board) else fail :board_too_short
  if @rehearse(material, board, 0).is_filled { return 0 }

  ample = @rehearse(material, board, plenty)
  if ample.is_filled {
    guess = Rehearsal.new(self, material, board, plenty).boards_opened_by_end()
    return @just_enough(material, board, plenty, guess)
  }

  // More boards can lead the saw to spoil long wood on the rack, so a smaller count may still do.
  for count in max(fewest, 1)..=min(@most_worth_trying(material, board, ample), plenty - 1) {
    if @rehearse(material, board, count).is_filled {
      return @just_enough(material, board, count, count)
    }
  }

  fail :board_too_short
}

// Given that plenty of boards left a piece uncut, returns a count above which every other fails
// too. This is what lets the "too short" refusal be exact without rehearsing every count.
//
// The number of boards sways the saw's choices in just two ways.
// 1. A forecast can run out of them. With more than `ample` ever wanted, none does, so each
//    forecast comes out as it did with plenty.
// 2. `reserve` only acts once every piece that has any wood can have a board or an offcut to
//    itself. Fewer boards can't bring that moment sooner, so up to where plenty reached it, the
//    calls are the same. From there on, `reserve` gets all of those pieces cut. So the piece that
//    plenty left uncut had no wood by then, and has none with fewer boards either.
fn Yard.most_worth_trying(self, material: Material, board: Length, ample: Verdict) -> Int {
  racked = @stock.rack().count(wood => @is_whole_board_of(material, board, wood))
  ample.boards_wanted - racked
}

// Given that the rack alone isn't enough and `plenty` of boards are, returns a count that's enough
// where one fewer isn't. That's usually at the guess or beside it.
fn Yard.just_enough(self, material: Material, board: Length, plenty: Size, guess: Count) -> Size {
  proved require not @rehearse(material, board, 0).is_filled
  proved require @rehearse(material, board, plenty).is_filled
  claim result >= 1 and @rehearse(material, board, result).is_filled
  claim not @rehearse(material, board, result - 1).is_filled

  near = min(guess, plenty)
  var short = 0, enough = plenty
  while short + 1 < enough {
    count = [near, near - 1, near + 1].first_where(close => short < close < enough)
      else (short + enough) / 2
    if @rehearse(material, board, count).is_filled { enough = count } else { short = count }
  }

  enough
}

fn Yard.fewest_boards(self, material: Material, board: Length) -> Int? {
  var pieces = List<Length>()
  for want in @queue.wants() {
    if want.material != material { continue }
    for _ in 0..want.count { pieces.push(want.length) }
  }

  clear = @stock.runs()
    .filter_map(run => if run.wood.material == material { run.span.length() } else { none })
  estimate.fewest_boards(pieces, clear, board, @saw.kerf)
}
