  Blade 3 mm, shortest offcut 300 mm, limit on overtaking 3
  Label: board 1 part 1 (4800 mm of material 24) to the rack
  Label: board 2 part 1 (350 mm of material 24) to the rack
  Order 1 is placed
Waiting: order 1 needs 900 mm of material 16
  Order 2 is placed
Call 1: set the stop to 600 and cut board 1 part 1 (4800 mm of material 24)
  Label: board 1 part 2 (600 mm of material 24) to order 2
  Label: board 1 part 3 (4197 mm of material 24) to the rack
Call 2: keep the stop at 600 and cut board 1 part 3 (4197 mm of material 24)
  Label: board 1 part 4 (600 mm of material 24) to order 2
  Label: board 1 part 5 (3594 mm of material 24) to the rack
Call 3: keep the stop at 600 and cut board 1 part 5 (3594 mm of material 24)
  Label: board 1 part 6 (600 mm of material 24) to order 2
  Label: board 1 part 7 (2991 mm of material 24) to the rack
Waiting: order 1 needs 900 mm of material 16
  Blade 3 mm, shortest offcut 300 mm, limit on overtaking 5
Call 4: keep the stop at 600 and cut board 1 part 7 (2991 mm of material 24)
  Label: board 1 part 8 (600 mm of material 24) to order 2
  Label: board 1 part 9 (2388 mm of material 24) to the rack
Call 5: keep the stop at 600 and cut board 1 part 9 (2388 mm of material 24)
  Blade 5 mm, shortest offcut 300 mm, limit on overtaking 5
Call 5: keep the stop at 600 and cut board 1 part 9 (2388 mm of material 24)
  Label: board 1 part 10 (600 mm of material 24) to order 2
  Label: board 1 part 11 (1783 mm of material 24) to the rack
  Order 2 is ready
Waiting: order 1 needs 900 mm of material 16
  4800 mm = 3000 pieces + 17 blade + 0 scrap + 1783 remainder
Waiting: order 1 needs 900 mm of material 16
Refused: kerf and max_overtakes must be at least 0, and min_offcut at least 1
Waiting: order 1 needs 900 mm of material 16
  Blade 5 mm, shortest offcut 500 mm, limit on overtaking 5
Call 6: throw out board 2 part 1 (350 mm of material 24)
  Label: board 2 part 1 (350 mm of material 24) to scrap
Waiting: order 1 needs 900 mm of material 16
  Blade 5 mm, shortest offcut 500 mm, limit on overtaking 2
Waiting: order 1 needs 900 mm of material 16
  Order 3 is placed
Waiting: order 1 needs 900 mm of material 16
  Order 1 won't wait for wood, and has a count of 5
  Not cut: 1 x 900 mm of material 16
Waiting: order 1 needs 900 mm of material 16
  Label: board 3 part 1 (900 mm of material 16) to the rack
Call 7: hand over board 3 part 1 (900 mm of material 16)
  Label: board 3 part 1 (900 mm of material 16) to order 1
  Order 1 is ready
Call 8: keep the stop at 600 and cut board 1 part 11 (1783 mm of material 24)
  Blade 5 mm, shortest offcut 500 mm, limit on overtaking 2
Call 8: keep the stop at 600 and cut board 1 part 11 (1783 mm of material 24)
