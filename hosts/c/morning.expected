  Label: board 1 part 1 (2400 mm of material 24) to the rack
  Label: board 2 part 1 (3600 mm of material 24) to the rack
  Label: board 3 part 1 (700 mm of material 24) to the rack
  Order 1 is placed
Call 1: set the stop to 600 and cut board 3 part 1 (700 mm of material 24)
  Order 2 is placed
Call 1: set the stop to 600 and cut board 3 part 1 (700 mm of material 24)
  Order 3 is placed
Call 1: set the stop to 600 and cut board 3 part 1 (700 mm of material 24)
  Label: board 3 part 2 (600 mm of material 24) to order 1
  Label: board 3 part 3 (97 mm of material 24) to scrap
  Order 1 is ready
Call 2: keep the stop at 600 and cut board 1 part 1 (2400 mm of material 24)
  Label: board 1 part 2 (600 mm of material 24) to order 3
  Label: board 1 part 3 (1797 mm of material 24) to the rack
  Order 3 is ready
Call 3: set the stop to 1500 and cut board 1 part 3 (1797 mm of material 24)
  Label: board 1 part 3 (1797 mm of material 24) to the rack
Call 4: trim the first 200 mm, blade included, off board 1 part 3 (1797 mm of material 24)
  Label: board 1 part 4 (197 mm of material 24) to scrap
  Label: board 1 part 5 (1597 mm of material 24) to the rack
Call 5: set the stop to 1500 and cut board 1 part 5 (1597 mm of material 24)
  Label: board 1 part 6 (1500 mm of material 24) to order 2
  Label: board 1 part 7 (94 mm of material 24) to scrap
  Order 2 is ready
  Label: board 3 part 2 (600 mm of material 24) to scrap
Call 6: set the stop to 600 and cut board 2 part 1 (3600 mm of material 24)
  Label: board 2 part 2 (600 mm of material 24) to order 1
  Label: board 2 part 3 (2997 mm of material 24) to the rack
  Order 1 is ready
Refused: that call is not open
  Order 4 is placed
Waiting: order 4 needs 900 mm of material 16
  Order 4 is canceled
  2400 mm = 2100 pieces + 9 blade + 291 scrap + 0 remainder
  On the rack: board 2 part 3 (2997 mm of material 24)
The commands take whole numbers:
  board MATERIAL LENGTH            offcut MATERIAL LENGTH
  order MATERIAL LENGTH COUNT ...  cancel ORDER
  done CALL                        flaw BOARD PART START END
  rack                             ledger BOARD
  agree ORDER                      withdraw ORDER
  show ORDER                       backorders
  buy MATERIAL LENGTH              boards MATERIAL LENGTH COUNT
  settings                         settings BLADE OFFCUT LIMIT
