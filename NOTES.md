# Notes

## Open questions
- **What counts as being overtaken once?** Here it's each piece that goes to a later order while
  this one waits. That's the strictest reading: the limit then also bounds how many later orders
  start or finish first.
- **May an order that has no wood be overtaken past the limit?** SPEC.md makes no exception, so it
  may not. Once it reaches the limit, later orders wait until the counter adds wood or cancels it.
- **How long should records be kept?** A piece may come back at any time, so none is dropped.
  Every call slows with them: an order takes about 2.5 ms once there have been 15,000.
- **Should a discard that's reported late be undone?** If an order for the offcut came after the
  call, its label still says scrap, and that order may then wait for wood. We take it that the wood
  is already in the bin. The other way is to label it for the rack, and have the sawyer fish it out.
- **Can the sawyer do a revised call and its replacement before either is reported?** We take it
  that they can't, so the second report is refused, and that wood stays in the records uncut. The
  other way is to keep calls on other wood open, and risk a mistyped number booking a cut.
- **Must `restore` withstand a save that's edited on purpose?** It's built to catch damage. With the
  checksum made right, it accepts a wrong count of pieces owed, and a counter at its limit, which
  aborts a later call. The other way is a new save format with the counts ordered, or a signature.

## Rules that must always hold
1. Every board adds up: its pieces, blade losses, scrap and remainder are exactly its original
   length, and no wood is counted twice.
2. No customer's piece includes a reported flaw, even one that's reported after the cut.
3. My order is overtaken by later ones no more than the set number of times.
4. I get the material and the lengths that I ordered, and no more pieces than I ordered. A piece
   stays mine until a flaw is reported in it.
5. The saw never stands idle while there's wood for an order whose turn it is.
6. A report that's refused changes nothing, and a cut that's reported twice counts once.
7. The sawyer is never called to scrap wood that's worth racking.
8. A restart loses nothing but the stop's position, even if an earlier release made the save.
9. The sawyer is told to set the stop whenever it may not be at the piece's length.

## Other rules that a user would notice
- A remainder is racked if it has a clear stretch of `min_offcut`, or one that a waiting order could
  use. Otherwise it's scrap. A whole board with no flaw is always kept, however short.
- A short offcut that's no longer wanted gets a `discard` call, once there's nothing to cut.
- A board with a flaw can't be sold whole, so it's used up like an offcut.
- Wood is never turned end for end. A flaw ahead of the piece is trimmed off, and what comes off is
  racked or scrapped like any remainder. A trim doesn't move the stop, or count as overtaking. If the
  flaw is narrower than the blade, the trim also takes a little of the clear wood past it. It takes
  that from ahead of the flaw instead if a waiting piece would otherwise go short.
- A piece may end exactly where a flaw starts, and a board's ends aren't squared. For a margin or a
  rough end, report a flaw that covers it.
- If less than a blade's width is left past a cut, the blade loss is just what was left.
- A call stands while wood and orders arrive, even if there's now a better one.
- A revised call can still be finished, until another is finished or its wood is scrapped, since
  the blade may already have been in the wood. Its piece then goes to the customer only if it's
  still clear, owed and in turn. Finishing a revised discard still scraps its wood.
- If a call that moved the stop is revised, the next cut sets the stop again. After a restart, an
  open cut sets it, and so does the first new one, since the open one may have been made already.
- A later line goes ahead for the stop's sake only if all of its pieces can, and there looks to be
  enough of its material for everyone in view.
- An order's lengths are cut longest first, except that those which later orders share come last.
- An order whose piece is taken back keeps its place and its count of overtakes. If it was canceled,
  it stays canceled.
- A yard's settings are fixed when it's made.
