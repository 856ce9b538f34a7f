# Notes

## Open questions about the spec
None.

## Rules that must always hold
Their limits are in [README.md](README.md#limits).

1. Nothing that a till confirmed is lost or doubled, even if the till is killed or the power fails.
   Every scanned item is in exactly one basket until it's voided or unpacked. A change happens
   wholly or not at all, so an unpacking is never half done, and a join moves the discount with the
   items.
2. Only one till has a basket at a time, and nobody can take it from a till that's alive.
3. A basket is closed only once. Its receipt never changes, and it's never shown with another total.
4. The same goods cost the same, to the centavo, however they were divided among tills, and whether
   they're loose or in sealed cases. So unpacking never changes a total.
5. Joining baskets never makes the shopkeeper pay more, and it doesn't matter which is joined into
   which. That holds with cases, mixes and discounts too.
6. A total is exactly the bill's lines less its `DISCOUNT`, and is never below R$ 0,00.
7. A basket is never sold with another's goods because that one's file was copied over it.
8. `prices` never accepts a list while silently ignoring a row or a column.

## Other rules
### The price list
- A list is refused whole, naming the line, if a product's first row isn't from 1 unit, or if its
  later rows don't rise in quantity and drop in price.
- A case has just one row, with a name, with `N*CODE` in `holds`, and with no `from`, `price` or
  `mix`. N is from 2 up, and CODE is a product anywhere on the list, and not a case.
- A product's later rows have to leave its mix empty or repeat it. Capitals matter in a mix, and
  surrounding spaces don't. An empty one in the first row means no mix.
- Capitals matter in a heading, and plain spaces and tabs around it don't. None may be repeated.
- `prices` names the first column that it doesn't know, the first line that has text under no
  heading, or the line where a row with an LF or a CR in a cell begins.

### Scans and totals
- Prices, mixes and what a case holds come from the list that's in force when the basket is totaled
  or closed, for all of its items. Units that were unpacked stay as they are under a later list.
- Codes are digits, and leading zeros count. Quantities are whole units, so nothing is ever rounded.
  Amounts are written with no thousands separator, at a till or in a price list.
- A scan's reply has the count of the scanned code, and what one of it now costs in this basket.
- A case is scanned, voided, split and joined whole, under its own code, and counts as a product
  wherever products are counted. `void` and `split` never reach inside one. Its line on a bill is
  marked `case price` when its units are below their price from 1.
- `unpack` is refused for the first of these: there's no basket, the code isn't on the list, it
  isn't a sealed case, the basket has too few of it, or there would be too many units to count.
- A code that isn't on the price list can't be scanned. If a product leaves the list while it's in a
  basket, that basket has no total and can't be closed until the product is voided or listed again.
  Meanwhile it counts toward nothing, and doesn't stop other scans.
- A count or an amount in centavos has to fit in 63 bits. So a scan is refused if its product's
  count, with cases and mix, or the price of one case wouldn't fit, and a join if the sum of the
  discounts wouldn't. If a join or a new list makes such a count or price too large, the basket has
  no total until some is voided or split off.

### Discounts
- `discount` is refused for the first of these: the amount is miswritten, there's no basket, the
  basket has no total, or the amount is more than the goods cost before any discount. That goes for
  `discount 0` too. With no amount, or with two, it isn't a command.
- A discount stays through scans, voids, unpacking, parking, resuming, recovery and new price lists.
  If it's cut to what the goods cost, all of it applies again once they cost enough. If nothing
  comes off, there's no `DISCOUNT` line.
- A join adds the whole of both discounts, even one that was more than its own goods cost. The next
  `discount` replaces the sum.
- Every total that's printed for a basket, and the one that `close AMOUNT` checks, is after the
  discount.

### Tills and baskets
- A till has one basket at a time, and a scan with none is refused. Only one process can run under a
  till's name, which is up to 64 ASCII letters and digits.
- An empty basket can be closed, for R$ 0,00. That's how to get rid of one.
- From the moment that a close is in the journal until the basket is filed away, `list` and `show`
  give no total, and say that it's being closed.
- A join or a split is refused if the basket in hand has already taken in, or split off, that id.
- Ids may be skipped. One is reused only if its files and its till's serial number have all been
  deleted. Finished baskets are kept until someone deletes them.

### Supervisors and recovery
- A supervisor is anyone who may write to the shared folder. There's no sign-in.
- `prices` and `recover` never change the mode of a folder that exists. Users outside the group get
  what the umask allows, or for a price list, what the one that it replaces allowed.
- A till stops at a disk error, or when it can't print a reply, and leaves its basket for recovery.
  So does one that finds, at its next request, that its open file was overwritten, replaced or
  removed, or at a close, that its basket is already in finished/. When it restarts, it names that
  basket, but doesn't take it back by itself.
- A till that's suspended or hung still owns its basket. Kill it before you recover.
- If a till dies after it has saved a change, but before it has shown `ok`, recovery keeps that
  change.
- A basket that was being joined or split off when a till died can't be resumed until that till's
  basket has been recovered.

### Damaged, copied and restored files
A basket's file is refused, naming the basket, and left untouched if it's any of these:
- Damaged, other than by a last line that a crash tore.
- Another basket's, whether it was copied over a parked, an open or a finished one.
- An old copy of a basket that has finished.
- One of two that the basket has in baskets/. Both are refused until someone removes one.
- Shorter than at the basket's last park, join or split, or than when its till found it replaced.
  A parked one with no label is also refused if it's longer. To accept either as it is, remove the
  basket's file in sizes/.
