  Label: board 1 part 1 (4800 mm of material 24) to the rack
  Order 1 is placed
Waiting: order 1 needs 900 mm of material 16
  Order 2 is placed
Call 1: set the stop to 600 and cut board 1 part 1 (4800 mm of material 24)
  Label: board 1 part 2 (600 mm of material 24) to order 2
  Label: board 1 part 3 (4197 mm of material 24) to the rack
Call 2: keep the stop at 600 and cut board 1 part 3 (4197 mm of material 24)
  Label: board 1 part 4 (600 mm of material 24) to order 2
  Label: board 1 part 5 (3594 mm of material 24) to the rack
Call 3: keep the stop at 600 and cut board 1 part 5 (3594 mm of material 24)
  Label: board 1 part 6 (600 mm of material 24) to order 2
  Label: board 1 part 7 (2991 mm of material 24) to the rack
Waiting: order 1 needs 900 mm of material 16
  Order 1 will wait for wood
Call 4: keep the stop at 600 and cut board 1 part 7 (2991 mm of material 24)
  Label: board 1 part 8 (600 mm of material 24) to order 2
  Label: board 1 part 9 (2388 mm of material 24) to the rack
  Order 2 is ready
  On back order for order 1: 3 x 900 mm of material 16
  On back order for order 1: 1 x 500 mm of material 16
  Order 1 will wait for wood, and has a count of 3
  Not cut: 3 x 900 mm of material 16
  Not cut: 1 x 500 mm of material 16
  Order 1 won't wait for wood
Waiting: order 1 needs 900 mm of material 16
  Nothing is on back order
Waiting: order 1 needs 900 mm of material 16
  Order 1 will wait for wood
Refused: that order is already complete or canceled
Refused: there is no such order
Refused: that board is too short, so pieces would go short however many were bought
Refused: a length must be at least 1
  Buy 2 x 2400 mm of material 16
  That's if every customer agrees to wait, any boards come in with one boards command,
  and from then on only finished calls are reported
  Buy 0 x 2400 mm of material 24
  That's if every customer agrees to wait, any boards come in with one boards command,
  and from then on only finished calls are reported
  Label: board 2 part 1 (2400 mm of material 16) to the rack
  Label: board 3 part 1 (2400 mm of material 16) to the rack
Call 5: set the stop to 900 and cut board 2 part 1 (2400 mm of material 16)
  Label: board 2 part 2 (900 mm of material 16) to order 1
  Label: board 2 part 3 (1497 mm of material 16) to the rack
Call 6: keep the stop at 900 and cut board 2 part 3 (1497 mm of material 16)
  Label: board 2 part 4 (900 mm of material 16) to order 1
  Label: board 2 part 5 (594 mm of material 16) to the rack
Call 7: keep the stop at 900 and cut board 3 part 1 (2400 mm of material 16)
  Label: board 3 part 2 (900 mm of material 16) to order 1
  Label: board 3 part 3 (1497 mm of material 16) to the rack
Call 8: set the stop to 500 and cut board 2 part 5 (594 mm of material 16)
  Label: board 2 part 6 (500 mm of material 16) to order 1
  Label: board 2 part 7 (91 mm of material 16) to scrap
  Order 1 is ready
  Order 3 is placed
Call 9: set the stop to 100 and cut board 1 part 9 (2388 mm of material 24)
Refused: what to buy can't be worked out while over 2,000 pieces are owed
Call 9: set the stop to 100 and cut board 1 part 9 (2388 mm of material 24)
