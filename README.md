# Saw Counter Cut Caller

This is a library for the C program at a lumberyard's counter, where customers order boards cut to
length. It looks across the waiting orders, picks a board or a saved offcut, and tells the sawyer
one cut at a time. It also says which remainders to keep, revises the cuts when a split turns up,
keeps back orders, and says what to buy. Your program keeps the screen and the label printer, and
reports the wood, the orders, the finished cuts and the flaws.

Three words come up throughout:
- **The stop** is the block on the saw that the wood is pushed against, which sets the length of a
  cut. Moving it takes time, so the library tries to leave it where it is.
- **A line** is one item of an order. It asks for some number of pieces of one material and length.
- **A trim** is a cut to a pencil mark that takes off a flaw, so that a piece can be cut from the
  clear wood behind it. It doesn't move the stop.

## Try it

From the top of this folder, build the library and [counter.c](hosts/c/counter.c), a small caller
that reads typed commands.

```sh
stet build --lib c saw.stet -o dist/c
cc -iquote dist/c hosts/c/counter.c dist/c/saw_rt.c dist/c/libsaw.a -pthread -o dist/counter
```

Then give it an order. Its blade is 3 mm wide, and it keeps offcuts of 300 mm or more.

```sh
dist/counter <<END
# A 2400 mm board of material 1 comes in, and a customer wants two pieces of 900 mm.
board 1 2400
order 1 900 2
# The sawyer makes the first cut, and finds a split from 80 to 200 mm along what's left.
done 1
flaw 1 3 80 200
# They follow the revised calls, and we ask where the board went.
done 3
done 4
ledger 1
END
```

It prints this:

```text
  Label: board 1 part 1 (2400 mm of material 1) to the rack
  Order 1 is placed
Call 1: set the stop to 900 and cut board 1 part 1 (2400 mm of material 1)
  Label: board 1 part 2 (900 mm of material 1) to order 1
  Label: board 1 part 3 (1497 mm of material 1) to the rack
Call 2: keep the stop at 900 and cut board 1 part 3 (1497 mm of material 1)
  Label: board 1 part 3 (1497 mm of material 1) to the rack
Call 3: trim the first 200 mm, blade included, off board 1 part 3 (1497 mm of material 1)
  Label: board 1 part 4 (197 mm of material 1) to scrap
  Label: board 1 part 5 (1297 mm of material 1) to the rack
Call 4: keep the stop at 900 and cut board 1 part 5 (1297 mm of material 1)
  Label: board 1 part 6 (900 mm of material 1) to order 1
  Label: board 1 part 7 (394 mm of material 1) to the rack
  Order 1 is ready
  2400 mm = 1800 pieces + 9 blade + 197 scrap + 394 remainder
```

Type `help` to see its other commands. [hosts/c](hosts/c) has three longer days to try. To ship the
library, write `release` in place of `build`.

## More words used here

- **A call** is one numbered job for the sawyer. It's a cut, a trim, a hand-over of wood that's
  already the right length, or a discard of an offcut that nobody needs. A call stands until a
  report or a change of settings makes it wrong, and is then revised.
- **The rack** holds the boards and offcuts that can still be cut. Each has a printed label, whose
  **tag** is its board and part number.
- **The limit** is how many pieces may go to later orders while an order waits. Each such piece
  overtakes the order, and adds one to its count.
- **A shortage** is a waiting line for which no wood on the rack would give even one piece.

## Call it from C

Your program reports what happens, asks for the next call, and reports when that's finished. This
one cuts the same two pieces from a board with no flaw, and prints `1497 left` and `594 left`.

```c
#include <inttypes.h>
#include <stdio.h>
#include "saw.h"

enum { PINE = 24 };  // Materials are your own codes.

int main(void) {
  saw_YardOrProblem made =
      saw_Yard_new(&(saw_Settings){.kerf = 3, .min_offcut = 300, .max_overtakes = 3});
  if (made.kind != saw_YardOrProblem_ok) return 1;
  saw_Yard *yard = &made.ok;

  saw_Line line = {.material = PINE, .length = 900, .count = 2};
  if (saw_Yard_add_board(yard, PINE, 2400).kind != saw_LabelOrProblem_ok) return 1;
  if (saw_Yard_place_order(yard, (saw_LineSlice){&line, 1}).kind != saw_IntOrProblem_ok) return 1;

  for (saw_Next next; (next = saw_Yard_next(yard)).kind == saw_Next_call;) {
    // Show next.call here, and wait until the sawyer has done it.
    saw_OutcomeOrProblem done = saw_Yard_finish(yard, next.call.number);
    if (done.kind != saw_OutcomeOrProblem_ok) return 1;
    if (done.ok.rest.is_some) printf("%" PRId64 " left\n", done.ok.rest.value.length);
  }
  saw_drop_Yard(yard);
}
```

| `saw_Yard_…` | What it does |
|-|-|
| `new` | Takes the blade's width, the shortest offcut worth racking, and the limit on overtaking |
| `settings`, `change_settings` | Reads those three, or replaces them all |
| `add_board`, `add_offcut` | Takes in wood, and gives its label |
| `place_order`, `cancel_order` | Adds to the queue, or drops what an order is still owed |
| `set_agrees_to_wait` | Records that an order's customer agrees to wait for wood, or withdraws that |
| `next` | Gives a call (`cut`, `trim`, `hand_over` or `discard`), or `needs_wood` or `idle`. Ask after every report |
| `finish` | Reports a call done, and gives the labels: customer, rack or scrap |
| `report_flaw` | Reports a flaw in any labeled wood. A customer's piece is taken back and cut again |
| `order`, `shortages`, `back_orders`, `rack`, `label`, `ledger` | Reads the state |
| `boards_to_buy` | Says how many new boards of a material and length it takes to cut all that's owed |
| `save`, `restore` | Turns the yard into bytes for you to store, and back |

dist/c/saw.h has the details.
- Lengths are whole numbers, in any one unit.
- A label goes on the end of the wood that's toward the stop, and **every distance is measured from
  the labeled end.** A cut gives both halves new labels, and the old tag is then refused.
- **Save after `next`, and before you show its call.** `next` changes the yard, so an older save
  doesn't have that call, and may give its number to a different cut.
- Saves from earlier releases restore, and any order in one from before back orders has no agreement
  to wait. But you can't always go back, since an earlier release may refuse a newer save.
- A bad number or an unknown id comes back as a `saw_Problem`. Running out of memory aborts.
- Free a yard, an order or a list with its `saw_drop_…`. Use a yard from one thread at a time.

## Changing the settings

`change_settings` takes all three, and refuses what `new` would, with `bad_settings`. Giving the
same ones again is harmless. Ask for `next` afterward, since the call on the screen may now be
wrong, and then save. In the small caller, `settings` reads them, and `settings 5 400 1` sets them.
- **The blade.** A cut or a trim loses the width that's set when it's reported finished, so report
  the old blade's cuts before you change it. Whenever the width changes, a trim on the screen is
  worked out afresh, under a new number. The old one can still be reported finished.
- **The shortest offcut.** Racked wood that's no longer worth keeping gets a `discard` call once
  there's nothing to cut. Scrap stays scrap.
- **The limit.** Orders keep their places and their counts, so a count may be above a lowered limit.
  Such an order is treated like one that's at the limit: no later order gets a piece while it waits.

## Back orders

An order with no wood holds up the saw once it reaches the limit on overtaking, unless its customer
agrees to wait. Each of its lines is then on back order whenever no wood on the rack would give even
one piece. Such a line isn't waiting: it isn't a shortage, and the saw never asks for wood for it.
An order with no waiting line holds nobody up, and later orders' pieces don't count against it. When
wood comes, or the agreement is withdrawn, it waits again in its old place, with its old count.

## What to buy

`boards_to_buy` says how many new boards it takes to cut every piece that's owed in one material,
waiting or on back order. Zero means that the rack is enough. The saw's own calls fill those lines
with that many boards, and not with one fewer, **on these terms:**
1. Every customer agrees to wait.
2. The boards are all taken in before the next call is asked for. So don't call `next` between them.
3. From then on, only finished calls are reported.

If the delivery revises the call on the screen, the count is enough whether the sawyer leaves that
call or finishes it, before or after the next is asked for. With one board fewer, at least one of
those ways leaves a piece uncut.

Any other report after you ask, a change of settings or a restart can change the answer, so ask
again. So can a call that's asked for in the meantime. The small caller asks for one after every
command, so there, record the agreements first, then ask with `buy`, and take the delivery in with
one `boards` command.

**Buy one material at a time.** If you ask about two and take both deliveries in together, a piece
can be left uncut, because each delivery can change the order of the other's cuts.

It refuses a length below 1 (`bad_length`), asking while over 2,000 pieces are owed in all materials
(`too_many_pieces`), and a board of which no number would do (`board_too_short`). The count is for
the saw's own calls, and a cleverer plan might need fewer. Very rarely, extra boards lead the saw to
spoil a long length on the rack, so take in just the count that it gives.

It rehearses the calls on a copy of the yard. With 1,000 boards racked and 200 pieces owed, all of
3,600 drawn yards were answered within a second, and most within 0.1 s. With 2,000 pieces owed it
takes seconds, and can take half a minute. **It's slower on a rack with many flaws.** With 1,000
boards that had 10 to 20 flaws each, and 200 pieces owed, it took up to 2.4 s.

**The "too short" refusal is exact, even where that takes over a second.** Very rarely, a few boards
work where plenty don't, so it may have to rehearse each count. With 200 pieces owed that can take
some seconds, and with 2,000 it could take minutes.

## How it chooses

The oldest order that has wood goes first, but a later line goes ahead if it can be cut with the
stop where it is and the limit allows. No line goes ahead like that past an order that's listed in
`shortages`. The orders behind that one are served in turn, up to the limit.

For the wood, it tries the likely offcuts and boards against the next 256 waiting pieces of that
material. It takes the one that finds wood for the earliest pieces, allowing for a blade that
reaches across a narrow flaw, and then the one that costs the rack least. That's a good choice, and
not always the best. But **if the rack has a separate board or offcut for each waiting piece of a
material, no new call leaves one of them without wood,** however long the queue.

Five simulated seasons compare it with a sawyer who takes orders as they come, from the tightest
offcut or else the tightest board. It sells over 96% of the wood that it opens, against under 93%.
It leaves at most a quarter as many offcuts, and moves the stop at least 10% less. With three
materials, and splits in one board in three, it sells over 91% against under 83%, leaves at most a
third as many offcuts, and moves the stop at least 5% less.

A call takes about 2 ms with 10,000 boards and 1,000 orders, and 50 ms with 200,000 boards on the
rack. Records of used boards and old orders are never dropped, since a piece may come back at any
time, so time and memory grow with them.

## When a customer can still go without

- **A call that's on the screen stands when an order comes,** even if it cuts up the only wood for
  the new order. A revised call that's finished anyway can use up someone's wood too.
- **Where pieces have to share wood, a long one can still lose its only length.** That's when an
  earlier piece has no other wood, when the long one is over 256 pieces back in its material's
  queue, or when it would take a cleverer plan than the saw's. What to buy then gives a higher
  count, or says "too short".
- **A passed customer can still wait behind an order with no wood,** if that order wasn't listed in
  `shortages` when the line that went ahead was called. It may have had wood for only some of its
  pieces, or a flaw may have turned up since, or its agreement to wait been withdrawn.
- **What to buy doesn't allow for a call that was revised before you asked.** If the sawyer may have
  begun one, get it reported first, and then ask.
- **A later order can still, rarely, cost an earlier one its wood,** where pieces share wood and the
  earlier ones only just fit. In small, tight drawn yards that was about 3 in 10,000 with flaws
  narrower than the blade, and 2 in 10,000 with wider flaws or none.
- **A wider blade can still spoil an exact fit** if the old trim is finished all the same, or if the
  call on the screen is a cut, which stands. A trim also stands if the blade was widened under an
  earlier release, before the save that you restore.

## What's proved, and what's tested

To check the proofs, run `stet prove --thorough`. To run the tests, including the example at the
top, run `stet test --thorough --scripts`.

These are proved, whatever is reported and in whatever order.

**Wood**
- A board's pieces, blade losses, scrap and remainder add up exactly to its original length, and the
  ledger has each in its own column. No wood is counted twice, or appears unless it's taken in.
- A cut loses one blade's width, just where the call said, or less where the blade overhangs an end.
  That's the width that's set when the cut is reported. No other wood changes.
- Each label says what the records do.
- Wood is labeled for the rack if it's a whole board, or has a clear stretch that's at least
  `min_offcut` or would do for a piece that's owed. Only other wood is labeled scrap, or gets a
  discard call, which comes once there's nothing to cut. But a discard that's reported done scraps
  its wood, even if it's wanted by then.

**Flaws**
- No customer's piece includes a reported flaw, and no call asks for a piece that would.
- A flaw is recorded where it was reported, and is never forgotten or made up.
- A trim is only called for a flaw in that wood, with its mark at most the present blade's width
  past the flaw. No trim stands through a change of the blade's width, even across a restart.

**Orders**
- A customer's piece has the material and the length that they ordered, and stays theirs until a
  flaw is reported in it. The pieces that they have and are owed add up to what they ordered.
- Wood becomes a customer's only when a call is finished, one piece at a time. If the call is still
  right by then, the piece goes to the customer whom it named.
- While any line of an order waits, each piece that goes to a later order counts against it, and no
  other piece does. No piece takes that count past `max_overtakes`. Who is waiting, and the limit,
  are as they were just before the call was reported finished.
- `shortages` and `back_orders` list just the lines that are owed pieces and have no wood on the
  rack, and how many each is owed. A line is in `back_orders` if its customer agrees to wait, and
  otherwise in `shortages`.
- The saw never asks for wood for a back order. A new order has no agreement to wait, and only a
  report changes that.

**Calls**
- If there's wood for an order whose turn it may be, `next` calls a cut, a trim or a hand-over,
  unless a discard is already on the screen.
- A new call for an order that's behind a shortage passes no order that has wood.
- The sawyer is told to leave the stop alone only if a finished call set it to that length, with no
  restart and no call to move it since.
- A report that's refused changes nothing, and a cut that's reported twice counts once. Asking what
  to buy changes nothing either.

**Settings and saves**
- A change of settings is refused just when a new yard's would be. Otherwise it sets all three, and
  leaves every order, count, label and ledger as it was. Giving the same ones again changes nothing.
- Nothing else changes the settings, and `settings` reads them as they are.
- Restoring what the same build saved gives back the same settings, wood, orders and open calls.

**It isn't proved that an order gets filled, even if the rack has enough wood.** That's only tested,
and the section above says when it can fail.

The proofs are about the records, and stop at the C interface. They assume that the sawyer does what
was called, that nobody else moves the stop while the counter is running, that the program restores
the yard as it last was, and that memory doesn't run out.

What to buy is checked each time that it's asked. A count is given only if a rehearsal passes with
that many boards, and fails with one fewer and with none. Nothing is proved of the rehearsal itself,
which passes as soon as each piece that's still owed has its own board or offcut.

These are only tested, by examples, by random days against a model that really cuts its wood up, and
from C:
- The wood and the order of cuts are chosen as "How it chooses" says, with the seasons' figures.
- Buying what `boards_to_buy` says fills the lines whatever becomes of the call on the screen, and
  one board fewer doesn't always. A board is too short only if no count would do, and asking is
  refused from 2,001 pieces.
- If the rack has a separate board or offcut for each waiting piece of a material, it still has
  after any new call, and all of them get cut.
- Back orders are listed by order number and then line.
- An order that's passed for the stop's sake still gets its pieces, even if more orders come, unless
  more flaws turn up or the settings change. That's tested only in small yards whose wood all comes
  before the first call.
- In the drawn yards with narrow flaws, orders that are filled alone are still filled with later
  ones waiting.
- In the seasons, a trim is followed by the cut that it was for. That isn't always so beside a flaw
  that's narrower than the blade.
- A call stands until a report or a change of settings makes it wrong.
- `needs_wood` names the line that's holding up the saw.
- A tag is refused for good once its wood is cut.
- The saves kept in [tests/saves](tests/saves), from the first release on, restore and carry on.
- A damaged save is refused, and so is one with a right checksum that fails the checks below.

At run time, `restore` checks a checksum, and that each board adds up with no overlap, each
customer's piece is clear and as ordered, and no recorded tag or open call has a number that's still
to be given out. It can't check how many pieces an order is owed, since the count that was ordered
isn't saved, or how often it was overtaken, since the limit may have been higher then. So it catches
damage, but not every save that's edited on purpose and given a right checksum.

Five internal assumptions, marked by `panic` in the source, are also checked at run time, as are
five counters for overflow. Any of those would abort the program if it broke, and a save that's
forged with a counter at its limit could break one.

## Finding your way in the source

[saw.stet](saw.stet) has the interface and its promises, and [NOTES.md](NOTES.md) has the finer
rules. To see how a call is chosen, read [calling.stet](src/calling.stet), then
[planner.stet](src/planner.stet) for the piece, and [forecast.stet](src/forecast.stet) for its wood.
What to buy is in [buying.stet](src/buying.stet) and [rehearsal.stet](src/rehearsal.stet). The tests
have a file for each subject in [tests](tests).

The claims' spec functions, the model in tests/model.tests, the season's sawyer by hand and the raw
records in tests/forged.tests look like copies of the code that they check. Keep them apart from it,
or one slip would change both.
