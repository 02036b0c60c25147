fn offcut(length: Distance) -> Stretch { Stretch { length, kind: :offcut } }

fn crowded(length: Distance, id: Size) -> Stretch { Stretch { length, kind: :crowded(id) } }

fn Pile.take_all(edit self, piece: Length) -> List<Stretch> {
  var taken = List<Stretch>()
  while @take_tightest(piece) is some(stretch) { taken.push(stretch) }
  taken
}

test "a pile gives its tightest wood first, and of equal lengths, what isn't crowded" {
  stretches = [offcut(600), offcut(900), offcut(600), crowded(600, 0), offcut(599), crowded(600, 1)]
  first_added = each(0..=stretches.size)
  var pile = Pile.new(copy stretches[..first_added], 100)
  for stretch in reverse stretches[first_added..] { pile.add(stretch) }
  expect pile.tightest(601) == offcut(900) and pile.tightest(901) is none
  expect pile.take_all(600)
    == [offcut(600), offcut(600), crowded(600, 0), crowded(600, 1), offcut(900)]
}

test "a pile doesn't keep wood that's too short for every piece, or that has been removed" {
  var pile = Pile.new([offcut(99), offcut(100), offcut(100)], 100)
  pile.add(offcut(98))
  for length in [99, 100] { pile.remove(offcut(length)) }
  expect pile.take_all(1) == [offcut(100)]
}
