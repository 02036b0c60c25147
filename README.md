# Saw Counter Cut Caller

A library for a lumberyard counter's C program. The program keeps the screen and the label printer,
and reports wood, orders, finished cuts and flaws. The library looks across the waiting orders,
picks a board or a saved offcut, calls one cut at a time, and says which remainders to rack or
scrap. When a split turns up, it revises the call.

## Try it

```sh
stet build --lib c saw.stet -o dist/c
cc -iquote dist/c hosts/c/counter.c dist/c/saw_rt.c dist/c/libsaw.a -pthread -o dist/counter
dist/counter < hosts/c/morning.txt
```

[counter.c](hosts/c/counter.c) is a small caller that reads typed commands, and
[morning.expected](hosts/c/morning.expected) is what it prints for that morning. To ship the
library, write `release` in place of `build`.

## Call it from C

```c
#include <inttypes.h>
#include <stdio.h>
#include "saw.h"

enum { PINE = 24 };  // Materials are your own codes.

int main(void) {
  saw_YardOrProblem made =
      saw_Yard_new(&(saw_Settings){.kerf = 3, .min_offcut = 300, .max_overtakes = 3});
  if (made.kind != saw_YardOrProblem_ok) return 1;
  saw_Yard *yard = &made.ok;

  saw_Line line = {.material = PINE, .length = 900, .count = 2};
  if (saw_Yard_add_board(yard, PINE, 2400).kind != saw_LabelOrProblem_ok) return 1;
  if (saw_Yard_place_order(yard, (saw_LineSlice){&line, 1}).kind != saw_IntOrProblem_ok) return 1;

  for (saw_Next next; (next = saw_Yard_next(yard)).kind == saw_Next_call;) {
    // Show next.call here, and wait until the sawyer has done it.
    saw_OutcomeOrProblem done = saw_Yard_finish(yard, next.call.number);
    if (done.kind != saw_OutcomeOrProblem_ok) return 1;
    if (done.ok.rest.is_some) printf("%" PRId64 " left\n", done.ok.rest.value.length);  // 1497, 594
  }
  saw_drop_Yard(yard);
}
```

| `saw_Yard_…` | What it does |
|-|-|
| `new` | Takes the blade's width, the shortest offcut worth racking, and the limit on overtaking |
| `add_board`, `add_offcut` | Takes in wood, and gives its label |
| `place_order`, `cancel_order` | Adds to the queue, or drops what an order is still owed |
| `next` | Gives a call (`cut`, `trim`, `hand_over` or `discard`), or `needs_wood` or `idle`. Ask after every report |
| `finish` | Reports a call done, and gives the labels: customer, rack or scrap |
| `report_flaw` | Reports a flaw in any labeled wood. A customer's piece is taken back and cut again |
| `order`, `shortages`, `rack`, `label`, `ledger` | Reads the state |
| `save`, `restore` | Turns the yard into bytes for you to store, and back |

dist/c/saw.h has the details.
- Lengths are whole numbers, in any one unit.
- A label goes on the end of the wood that's toward the stop, and **every distance is measured from
  the labeled end.** A cut gives both halves new labels, and the old tag is then refused.
- A bad number or an unknown id comes back as a `saw_Problem`. Running out of memory aborts.
- Free a yard, an order or a list with its `saw_drop_…`. Use a yard from one thread at a time.

## How it chooses

The oldest order that has wood goes first, but a later line goes ahead if it can be cut with the
stop where it is and the limit allows. For the wood, it tries the likely offcuts and boards against
the next 256 waiting pieces of that material, and takes the one that costs the rack least. That's a
good choice, and not always the best.

Five simulated seasons compare it with a sawyer who takes orders as they come, from the tightest
offcut or else the tightest board. It sells over 96% of the wood that it opens, against under 93%.
It leaves at most a quarter as many offcuts, and moves the stop at least 10% less.

A call takes about 2 ms with 10,000 boards and 1,000 orders, and 50 ms with 200,000 boards on the
rack. Records of used boards and old orders are never dropped, so time and memory grow with them.

## What's proved, and what's tested

These are proved for every sequence of reports:
- A board's pieces, blade losses, scrap and remainder add up exactly to its original length, and
  no two of its parts overlap.
- No piece that's recorded as a customer's includes a reported flaw. A flaw is recorded
  where it was reported, and is never forgotten. No call asks for a piece that includes one.
- While an order waits, at most `max_overtakes` pieces go to later orders.
- A customer's piece has the material and the length that they ordered.
- A report that's refused changes nothing.

These are only tested, by examples, by random days against a model that really cuts its wood up, and
from C:
- The records match the physical wood: each cut's blade loss, what's on each label, and the
  ledger's separate columns.
- An order gets as many pieces as it asked for, and a cut that's reported twice counts once.
- The saw doesn't stand idle while there's wood for an order whose turn it may be.
- The stop is where a call says that it is.
- The choice of wood and of order, what's racked or scrapped, and saving and restoring.

At run time, `restore` checks a checksum and the rules above that can be seen in the records. Four
internal assumptions, each a `panic` in the source, are also checked, as are three counters for
overflow. Any of those would abort the program if it broke.
