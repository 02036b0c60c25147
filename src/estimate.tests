fn with_blade_of_3(pieces: [Length], rack: [Distance], board: Length) -> Int? {
  fewest_boards(pieces, rack, board, 3)
}

test with_blade_of_3 {
  [], [], 2400                           => 0
  [1200, 1200], [], 2402                 => 2
  [1200, 1200], [], 2403                 => 1
  [1300, 1300, 1300], [1299, 1299], 2400 => 3
  [1300, 1300, 700, 700, 500], [], 2000  => 3
  [2000, 4800], [4800], 2400             => 1
  [2000, 2797], [4800], 1000             => 0
  [2000, 2798], [4800], 1000             => none
  [3000, 3000], [5000, 2999], 2999       => none
}

test "a count of boards that's too large for an Int wouldn't do" {
  most = Int.max_value()
  expect fewest_boards([1, most, most], [], 1, 0) is none
}
