# Reviews

Bugs 1 to 3 have since been fixed. So have the trim that stood for a wider blade, going ahead past
an order with no wood, and the large order that hid others though each piece had its own board.
README.md says what can still happen. The other points stand.

## 2027-01-08, at b36020f

Two bugs, both in the choice of wood. Each leaves a customer without a piece that the rack had wood
for. I saw no lost record, no panic and no broken ledger.

The commands are for the small caller, one to a line where a semicolon stands here. It starts with a
blade of 3, a shortest offcut of 300 and a limit of 3.

### Bugs

**1. Short pieces are cut from the only wood that a waiting long piece fits, while boards that would
do for them stay on the rack.**

```
order 1 1500 3; order 1 3600 1; boards 1 2400 10; offcut 1 4000
buy 1 2400; done 1; done 2; done 3
```

- Right: the 1500s come from 2400 boards and the 3600 from the offcut, so both orders are filled and
  there's nothing to buy. SPEC.md says that the library looks across the waiting orders, and here
  there are only four pieces. That's just what it does with `board 1 4000` in place of the offcut.
- Seen: calls 2 and 3 cut 1500s from the offcut, and the saw stops with "order 2 needs 3600 mm" and
  nine boards untouched. Before any cut, `buy` refuses with "that board is too short", though the
  rack is enough.
- It's common. I drew 2,000 yards with thirty 2400 boards, one offcut of 3000 to 4800, one to five
  orders for short pieces, and then one for a piece that only the offcut fits. All were placed before
  the first call, and every yard could be filled. In 1,528 the saw left a piece uncut.
- README.md allows a choice that's "not always the best", and hosts/c/buying_test.c expects this
  refusal in "a rack that's enough only on paper". I count it all the same, since no owner would
  spoil the one length that a waiting customer needs with ample other wood at hand.

**2. Beside a narrow flaw, a later order can cost an earlier one its wood, even one that was passed
for the stop's sake.**

```
board 1 3003; flaw 1 1 2400 2402; board 1 6007; flaw 2 1 2402 2404; flaw 2 1 4505 4506
order 1 600 1; order 1 1500 1; order 1 2100 2; order 1 600 1
done 1; done 2; order 1 1500 1; done 3; done 4; done 5; done 6; done 7
```

- Right: order 3 gets both of its 2100s. Order 4 goes ahead of it at call 3, and README.md says that
  an order that's passed for the stop's sake still gets its pieces, unless more flaws turn up or the
  settings change. Neither happens. Order 3 is filled if order 5 is never placed, and all five are
  filled if the limit is 0.
- Seen: call 4 trims at 4506, which takes 2 mm from a clear stretch of 2101. Order 3 gets one piece,
  order 5 gets its 1500, and the saw stops with "order 3 needs 2100 mm".
- A smaller case, with no order passed for the stop. From C, before the first `next`, take in a 4807
  board with flaws from 1502 to 1505 and 3905 to 3907, and place orders for one 900, one 2400 and one
  1200. The first two alone are both filled. With the third, the first call trims at 3907 and spoils
  the clear 2400, so order 3 is filled and order 2 isn't.
- It's rare. In drawn yards of near-exact fits and narrow flaws, a passed order went short in 12 of
  104,000 when more orders came, and in 2 when more wood came. Without flaws, none of 127,000 did.

### For the owner to decide

README.md, NOTES.md or a claim allows each of these. I tried them, and each could hurt.
- **A trim stands when a wider blade goes on, and can spoil another order's wood.**
  `board 1 2005; flaw 1 1 1100 1103; order 1 900 1; order 1 1100 1; settings 5 300 3; done 1; done 2`
  leaves order 2 with no wood. With the blade changed first, both are filled. Should a wider blade
  revise a trim, as a narrower one does?
- **Buying for two materials at once can leave pieces uncut.** Ask for each, and take both deliveries
  in together: the first material went short in 43 of 28,000 drawn yards. A restart between asking
  and buying did the same in 61 of 40,000. The terms rule out both, but both are ordinary things to do.
- **A cut that was really made can be refused.** In `board 1 2400; board 2 2400; order 1 900 1;
  order 2 600 1; cancel 1; done 1; done 2`, the sawyer does both a revised call and its replacement.
  The second report is refused, and the same cut is called again under a new number. The records
  still have board 2 whole, and nothing warns the sawyer not to cut it twice.
- **A revised discard still scraps its wood.** `offcut 1 350; settings 3 500 3; order 1 320 1; done 1`
  scraps the only wood for order 1. It can be taken in again as a new offcut.
- **A save from before `next` can book the wrong cut, with no warning.** Save, ask for a call to cut
  900, restore, cancel that order, ask again and report the first call's number. It's booked as
  another order's 600. Only the counter's saving at the right moment prevents this.
- **What to buy is slow on a knotty rack.** With 1,000 boards and 200 pieces, where the ticket on
  buying asked for a second, it took about 0.7 s with 5 flaws to a board, 1.3 to 2 s with 10, and 3 to
  4 s with 20. Those were counts, and not the "too short" refusal. This was a build, not a release.

### What else I tried, and found right

- What to buy, in 68,000 drawn yards with flaws, two materials, open calls and changed settings. I
  bought each answer and one fewer, and tried every count where the board was "too short".
- 5,000 saves from each of three earlier releases. All restored with the same rack, ledgers, orders
  and next call number. Those 5,000 days also end the same today as before back orders, and as before
  settings could be changed.
- Every truncation and every flipped bit of a save, zeroed saves, and null slices. All were refused.
- The largest numbers, a million racked boards, a board in 3,000 parts, a history of 20,000 orders,
  and four yards handed from thread to thread.
- Lowering the limit below an order's count, which goes as NOTES.md says.

## 2027-01-08, second review, at c452911

One new bug, in what to buy. The code is as it was for the review above, so its two bugs still
stand. I saw no lost record, no panic and no broken ledger. The commands are written as above, and
this time the library was built as a release.

### Bug

**3. Buying what it says leaves a piece uncut, if the sawyer finishes the call that was on the screen
when the delivery came.**

```
offcut 1 1600; offcut 1 1500; order 1 3000 1; order 1 500 4; order 1 1500 1
done 1; done 2; done 3; agree 1; agree 2; agree 3
buy 1 3600; boards 1 3600 1; done 4; done 6; done 7; backorders
```

- Right: every piece is cut with the count that `buy` gave. Rule 12 in NOTES.md promises that on
  three terms, and all are met: everyone agrees to wait, the delivery comes in before the next call
  is asked for, and only finished calls are reported. Call 4 was on the screen when the count was
  given. The delivery revises it, but NOTES.md lets a revised call be finished, "since the blade may
  already have been in the wood".
- Seen: `buy` says 1. Call 4 takes a 500 from the 1500 offcut, and the saw ends idle with order 3's
  1500 on back order. Asked again, `buy` wants another board. With `done 5` in place of `done 4`,
  all three orders are filled.
- It's the same from C if call 4 is reported straight after the delivery, with no `next` between.
  Then nobody has been told that the call was revised.
- It takes a back order that's at the limit, which is the usual way to get one: the saw stops for
  it, and then its customer agrees to wait. Of 15,639 small drawn yards of that kind, with a call on
  the screen and boards to buy, 272 went short. With a limit of 0, where every back order is at the
  limit, 431 of 42,473 did. None did if the revised call was left undone.

### For the owner to decide

- **Going ahead for the stop's sake can leave the passed customer stuck behind an order with no
  wood.** In `boards 1 4800 3; order 1 600 1 2 900 1; order 1 1500 1; order 1 600 3; done 1; done 2;
  done 3; done 4`, order 3 goes ahead and uses up order 1's limit. The saw then stops for material 2,
  with order 2's one piece uncut and ample wood for it. Taken in turn, order 2 would have been filled.
  README.md says that a passed order still gets its pieces, and here it does only once order 1 gets
  wood, agrees to wait or is canceled. It happened in 4,151 of 20,000 drawn queues of four to eight
  orders, where one of the first three was out of stock. The test of that rule has a limit of 20,
  which its yards never reach. Should a line go ahead when that would stop the saw?
- **A call that stands can spoil the only wood for the next customer.** In `boards 1 2400 10;
  board 1 4800; order 1 900 5; order 1 4800 1; done 1`, call 1 still cuts a 900 from the only 4800,
  with ten 2400s at hand, and nothing warns of it. NOTES.md says that a call stands, and the counter
  has no way to say that the sawyer hasn't begun and could take a better one.
- **A large order hides the ones behind it.** In `order 1 900 257; order 1 4800 1; boards 1 2400 300;
  board 1 4800; buy 1 2400`, the rack is enough, but `buy` says "too short", and call 2 cuts a 900
  from the only 4800. With 256 pieces in order 1, `buy` says 0 and both are filled. README.md gives
  the figure of 256, but not this result. Unlike bug 1, it spoils a whole board.

### What else I tried, and found right

- Orders passed for the stop's sake, in 118,000 tight yards with no flaws, followed in turn by a
  cancellation, a board, an offcut, a new order and a restart. No passed order lost its wood.
- Asking what to buy again before every call after a delivery, in over 100,000 yards. It stayed 0.
- 30,000 drawn days run twice, the second time in a unit 1,024 times finer and with extreme material
  codes. The calls and the counts to buy were the same.
- Saves of 3,000 days are the same byte for byte from run to run, and from a build and a release.
- Valgrind finds no leak or bad access in 100 of those days, with saves and refused reports.
  README.md's example runs as strict C99, with `-ffast-math`, and under the sanitizers.
- The time to say what to buy, with 1,000 boards and no flaws. With 200 pieces, 3,000 yards took at
  most 0.4 s, and so did one with 100,000 used boards on record. With 2,000 pieces, 294 yards took at
  most 10 s, and a "too short" refusal that I built to be slow took 13 s.
