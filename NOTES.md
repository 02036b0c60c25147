# Notes

## Open questions
None.

## Rules that must always hold
1. Every board adds up: its pieces, blade losses, scrap and remainder are exactly its original
   length, and no wood is counted twice.
2. No customer's piece includes a reported flaw, even one that's reported after the cut.
3. While any line of my order waits, each piece that goes to a later order counts against it, and
   no piece takes the count past the limit that's set when it's reported finished. That's so even if
   there's no wood for it.
4. I get the material and the lengths that I ordered, and no more pieces than I ordered. A piece
   stays mine until a flaw is reported in it.
5. The saw never stands idle while there's wood for an order whose turn it is.
6. A report that's refused changes nothing, and a cut that's reported twice counts once.
7. The sawyer is never called to scrap wood that's worth racking.
8. A restart loses nothing but the stop's position, even if an earlier release made the save.
9. The sawyer is told to set the stop whenever it may not be at the piece's length.
10. A line is on back order just while it's owed pieces, its customer agrees to wait, and no wood on
    the rack would give even one. It isn't waiting then, so the saw never asks for wood for it.
11. Where no customer has agreed to wait, back orders make no difference to the calls.
12. If I buy the boards that I'm told to, on README.md's terms, every piece of that material gets
    cut, even if the sawyer finishes the call that was on the screen, before or after the next is
    asked for. With one board fewer, one of those ways or leaving it undone would leave a piece
    uncut. Asking changes nothing.
13. A trim is only ever called for a flaw, with its mark at most a blade's width past it. That's the
    blade that's set now: whenever its width changes, a trim on the screen is worked out afresh.
14. Changing the settings loses no order and no label, and alters no board's ledger.
15. If the rack has a separate board or offcut for each waiting piece of a material, no new call
    leaves one of them without wood, however long the queue.
16. No new call goes ahead for the stop's sake past an order that's listed among the shortages. The
    orders behind it are served in turn, up to the limit.

## Other rules that a user would notice
- A remainder is racked if it has a clear stretch of `min_offcut`, or one that a waiting line or a
  back order could use. Otherwise it's scrap. A whole board with no flaw is always kept, however
  short.
- A short offcut that's no longer wanted gets a `discard` call, once there's nothing to cut. If
  that's reported done, the wood is scrap, even if an order for it has come since the call, or
  `min_offcut` has been lowered.
- A board with a flaw can't be sold whole, so it's used up like an offcut.
- Wood is never turned end for end. A flaw ahead of the piece is trimmed off, and what comes off is
  racked or scrapped like any remainder. A trim doesn't move the stop, or count as overtaking. If the
  flaw is narrower than the blade, the trim also takes a little of the clear wood past it. It takes
  that from ahead of the flaw instead if a waiting piece would otherwise go short, and no earlier
  piece is foreseen to go short by it.
- A piece may end exactly where a flaw starts, and a board's ends aren't squared. For a margin or a
  rough end, report a flaw that covers it.
- If less than a blade's width is left past a cut, the blade loss is just what was left.
- A call stands while wood and orders arrive, even if there's now a better one.
- A revised call can still be finished, until another is finished or its wood is scrapped, since
  the blade may already have been in the wood. Its piece then goes to the customer only if it's
  still clear, owed and in turn. If the sawyer does both it and its replacement, the second report
  is refused, and that wood stays uncut in the records.
- If a call that moved the stop is revised, the next cut sets the stop again. After a restart, an
  open cut sets it, and so does the first new one, since the open one may have been made already.
- A later line goes ahead for the stop's sake only if all of its pieces can, and there looks to be
  enough of its material for everyone in view.
- An order that's served in turn behind a shortage may still start with the length that the stop is
  at, since that passes nobody.
- While each waiting piece of a material has a board or offcut of its own, every new call keeps it
  so, even where sharing wood would waste less. Lines that have no wood at all are left out of that.
- An order's lengths are cut longest first, except that those which later orders share come last.
- An order whose piece is taken back keeps its place and its count of overtakes. If it was canceled,
  it stays canceled.
- A change of settings gives all three, and is refused whole if a new yard would refuse them. Giving
  the same ones again is harmless. Orders keep their places and their counts, and scrap stays scrap.
- The limit may be lowered below a count that an order already has. The order keeps its count, and
  no later order gets a piece while it waits.
- A cut or a trim loses the blade's width that's set when it's reported finished.
- A call stands through a change of settings, even if there's now a better one, unless it's now out
  of turn, discards wood that's now worth racking, or is a trim and the blade's width has changed.
  Its replacement has a new number even if the mark is the same, or the width is changed back.
- No record is ever dropped, since a piece may come back at any time.
- `restore` catches damage, and not a save that's edited on purpose and given a right checksum.
- An agreement to wait lasts until it's withdrawn, even if a piece comes back later. Recording or
  withdrawing one twice is harmless, and both are refused for an unknown, complete or canceled
  order. New orders, and those in older saves, start without one.
- An order with no waiting line holds nobody up, and later orders' pieces don't count against it.
  That's judged as things stood just before the call was reported finished.
- When wood comes, or the agreement is withdrawn, the order waits again in its old place, with its
  old count. A call that's then out of turn is revised.
- An order isn't complete until its back orders are cut, and can be canceled until then.
- Asking what to buy is refused for a length below 1, then if over 2,000 pieces are owed in all
  materials, and then if no number of such boards would do. Canceled orders are owed nothing here.
- What to buy takes the newest open call to be on the screen, unless `next` would now give no call.
  It doesn't allow for older ones.
- The "too short" refusal is exact, even where that takes over a second, and README.md says so.
