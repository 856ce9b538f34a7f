# Notes

## Open questions about the spec
- **How does a price drop at a case quantity?** Here it works as on the shelf label of a Brazilian
  wholesaler: once a basket has that many units of a product, *all* of them get the lower price. So
  12 units can cost less than 11. The other reading gives the lower price to whole cases only.
- **Which prices apply if the list changes during a sale?** Those in force when the basket is
  totaled or closed, for all of its items. Prices taken at each scan would make the total depend on
  which cart was scanned first.
- **What if a till dies after it has saved a scan, but before it has shown `ok`?** Recovery keeps
  that scan, since nothing on disk can tell it from a confirmed one. It prints the last change that
  it kept, so that the operator knows where to go on.
- **Who is a supervisor?** Anyone who may write to the shared folder. There's no sign-in.
- **Are there goods sold by weight?** None: quantities are whole units, so nothing is ever rounded.

## Rules that must always hold
1. Every scanned item is in exactly one basket, even after a crash in the middle of a join or a
   split. It leaves only when an operator voids it.
2. A basket is closed only once, and its receipt never changes afterward.
3. The same goods cost the same, to the centavo, however they were divided among tills.
4. Joining baskets never makes the shopkeeper pay more.
5. A scan that the till confirmed is never lost, even if the till is killed or the power fails.
6. Only one till has a basket at a time, and nobody can take it from a till that's alive.
