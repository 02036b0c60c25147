# Notes

## Open questions
- **What counts as being overtaken once?** Here it's each piece that goes to a later order while
  this one waits. That's the strictest reading: the limit then also bounds how many later orders
  start or finish first.
- **May an order that has no wood be overtaken past the limit?** SPEC.md makes no exception, so it
  may not. Once it reaches the limit, later orders wait until the counter adds wood or cancels it.

## Rules that must always hold
1. Every board adds up: its pieces, blade losses, scrap and remainder are exactly its original
   length, and no wood is counted twice.
2. No customer's piece includes a reported flaw, even one that's reported after the cut.
3. My order is overtaken by later ones no more than the set number of times.
4. I get the material and the lengths that I ordered, and no more pieces than I ordered.
5. The saw never stands idle while there's wood for an order whose turn it is.
6. A report that's refused changes nothing, and a cut that's reported twice counts once.
