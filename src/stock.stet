// All of the yard's boards, and the labels by which people know their parts.

import ./board { Board, Material, Place }
import ./span { Length }

// Names one length of wood. Boards are numbered from 1, and one that hasn't been cut is part 1.
pub data Tag { board: Int, part: Int }

// What to print for a length of wood, and where to put it.
pub data Label { tag: Tag, material: Material, length: Length, place: Place }

pub type Stock { pub readonly boards: List<Board> = [] }

pub fn Stock.new() -> Stock { Stock {} }

pub fn Stock.add(edit self, material: Material, length: Length) -> Label {
  claim @label(result.tag) == result

  @boards.push(Board.new(material, length))
  Label { tag: Tag { board: @boards.size, part: 1 }, material, length, place: :rack }
}

pub fn Stock.has_board(self, number: Int) -> Bool { 1 <= number <= @boards.size }

// Returns none if there was never such a tag, or its wood has since been cut.
pub fn Stock.label(self, tag: Tag) -> Label? {
  if not @has_board(tag.board) { return none }
  board = @boards[tag.board - 1]
  part = try board.parts.get(tag.part)
  Label { tag, material: board.material, length: part.span.length(), place: part.place }
}

pub fn Stock.rack(self) -> List<Label> {
  claim every wood in result { @label(wood.tag) == wood and wood.place is :rack }

  var rack = List<Label>()
  for at, board in @boards {
    for number, part in board.parts {
      if part.place is not :rack { continue }
      tag = Tag { board: at + 1, part: number }
      rack.push(Label { tag, material: board.material, length: part.span.length(), place: :rack })
    }
  }

  rack
}
