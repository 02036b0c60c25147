// What the tests of several subjects share.
import random

import /saw { Line, Settings, Yard }
import /src/stock { Tag }

pub const pine = 1
pub const oak = 2
pub const usual = Settings { kerf: 3, min_offcut: 300, max_overtakes: 3 }

pub fn limit(max_overtakes: Int) -> Settings { Settings { ..usual, max_overtakes } }

// These suit small yards, whose lengths are in the tens. The limit is drawn unless it's given.
pub fn drawn_settings(
  edit rng: random.Rng,
  widest_blade: Int = 4,
  max_overtakes: Int? = none,
) -> Settings {
  Settings {
    kerf: rng.below(widest_blade + 1),
    min_offcut: 1 + rng.below(12),
    max_overtakes: max_overtakes else rng.below(4),
  }
}

// Returns a yard with a pine board of each length.
pub fn yard_with(boards: [Int], settings: Settings = usual) -> Yard {
  var yard = Yard.new(settings)
  for length in boards { _ = yard.add_board(pine, length) }
  yard
}

pub fn pieces(length: Int, count: Int = 1) -> Line { Line { material: pine, length, count } }

pub fn oak_pieces(length: Int, count: Int = 1) -> Line { Line { material: oak, length, count } }

pub fn tag(board: Int, part: Int = 1) -> Tag { Tag { board, part } }
