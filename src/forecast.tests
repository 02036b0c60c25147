import ./stock { Label }

// Forecasts these pieces from one offcut and five boards of 2400.
fn boards_never_wanted(offcut: Length, pieces: [Length], watched: Material) -> Size? {
  runs = List.filled_by(6, at => {
    length: Length = if at == 0 { offcut } else { 2400 }
    wood = Label { tag: Tag { board: at + 1, part: 1 }, material: 1, length, place: :rack }
    Run { wood, span: Span { start: 0, end: length }, is_whole_board: length == 2400 }
  })

  var watch: Watch? = Watch { material: watched, length: 2400, fewest_left: 5 }
  supply = Supply.new(Saw { kerf: 3, min_offcut: 300 }, 1, runs, pieces[0])
  ways = runs.filter(run => run.span.length() >= pieces[0]).map(run => Way { run, margin: 0 })
  _ = supply.best_of(ways, pieces, 0, edit watch)
  watch?.fewest_left
}

test boards_never_wanted {
  500, [2000, 2000], 1 => 3
  500, [2000, 2000], 2 => 5
  // The offcut is chosen, but a board was considered.
  2000, [2000], 1      => 4
  3000, [3000], 1      => 5
}
