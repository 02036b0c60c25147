# Notes

## Open questions
None.

## Rules that must always hold
1. Every board adds up: its pieces, blade losses, scrap and remainder are exactly its original
   length, and no wood is counted twice.
2. No customer's piece includes a reported flaw, even one that's reported after the cut.
3. I get the material and the lengths that I ordered, and no more pieces than I ordered. A piece
   stays mine until a flaw is reported in it.
4. **The limit.** While any line of my order waits, even with no wood, each piece that goes to a
   later order counts against it, and nothing else does, not even a trim. No piece takes the count
   past the limit, so none goes ahead while the count is at or above it. The limit, and who is
   waiting, are as they were just before the call was reported finished. My order keeps its place and
   its count through a change of limit, a back order, or a piece that's taken back.
5. **Back orders.** A line is on back order just while it's owed pieces, its customer agrees to wait,
   and no wood on the rack would give even one. It isn't waiting then, so it holds nobody up and the
   saw never asks for wood for it. Its order isn't complete, and can still be canceled.
6. No new call goes ahead for the stop's sake past an order that's listed among the shortages. The
   orders behind it are served in turn, up to the limit.
7. The saw never stands idle while there's wood for an order whose turn it is.
8. **Separate wood.** If the rack has a separate board or offcut for each waiting piece of a
   material, no new call leaves one of them without wood, however long the queue, and even where
   sharing would waste less. Lines that have no wood at all are left out of that.
9. **Trims.** A trim is only ever called for a flaw, with its mark at most the present blade's width
   past it. Whenever that width changes, a trim on the screen is worked out afresh. It gets a new
   number even if the mark is the same, or the width is changed back.
10. The sawyer is never called to scrap wood that's worth racking.
11. The sawyer is told to set the stop whenever it may not be at the piece's length.
12. A report that's refused changes nothing, and a cut that's reported twice counts once.
13. Changing the settings loses no order and no label, and alters no board's ledger.
14. A restart loses nothing but the stop's position, even if an earlier release made the save.
15. If I buy the boards that I'm told to, on README.md's terms, every piece of that material gets
    cut, even if the sawyer finishes the call that was on the screen, before or after the next is
    asked for. With one board fewer, one of those ways or leaving it undone would leave a piece
    uncut. Asking changes nothing.

## Other rules that a user would notice

**Wood**
- A board with a flaw can't be sold whole, so it's used up like an offcut.
- Wood is never turned end for end. A flaw ahead of the piece is trimmed off, and what comes off is
  racked or scrapped like any remainder.
- If a flaw is narrower than the blade, the trim also takes a little of the clear wood past it. It
  takes that from ahead of the flaw instead if a waiting piece would otherwise go short, and no
  earlier piece is foreseen to go short by it.
- A piece may end exactly where a flaw starts, and a board's ends aren't squared. For a margin or a
  rough end, report a flaw that covers it.

**Calls**
- A call stands even if new wood, a new order or new settings would give a better one. They revise it
  only if it's now out of turn, discards wood that's now worth racking, or is a trim under rule 9.
  Withdrawing an agreement to wait can put it out of turn too.
- A revised call can still be finished, until another is finished or its wood is scrapped, since
  the blade may already have been in the wood. Its piece then goes to the customer only if it's
  still clear, owed and in turn. If the sawyer does both it and its replacement, the second report
  is refused, and that wood stays uncut in the records.
- If a call that moved the stop is revised, the next cut sets the stop again. After a restart, an
  open cut sets it, and so does the first new one, since the open one may have been made already.

**Orders**
- A later line goes ahead for the stop's sake only if all of its pieces can, and there looks to be
  enough of its material for everyone in view.
- An order that's served in turn behind a shortage may still start with the length that the stop is
  at, since that passes nobody.
- An order's lengths are cut longest first, except that those which later orders share come last.
- A canceled order stays canceled if one of its pieces is taken back.
- An agreement to wait lasts until it's withdrawn, even if a piece comes back later. Recording or
  withdrawing one twice is harmless, and both are refused for an unknown, complete or canceled order.

**What to buy**
- Where several refusals apply, a bad length comes first, then too many pieces, and then a board
  that's too short. Canceled orders are owed nothing here.
- The newest open call is taken to be on the screen, unless `next` would now give no call.
