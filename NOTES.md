# Notes

## Open questions about the spec
None.

## Rules that must always hold
1. Every scanned item is in exactly one basket, even after a crash in the middle of a join or a
   split. It leaves only when an operator voids it, or unpacks a case into its units.
2. A basket is closed only once, and its receipt never changes afterward.
3. The same goods cost the same, to the centavo, however they were divided among tills, with cases
   and mixes too. With discounts, it doesn't matter which basket is joined into which.
4. Joining baskets never makes the shopkeeper pay more, with cases, mixes and discounts too.
5. A scan that the till confirmed is never lost, even if the till is killed or the power fails.
6. Only one till has a basket at a time, and nobody can take it from a till that's alive.
7. A sealed case costs exactly what its units would cost loose, so unpacking never changes a total.
8. After a crash, an unpacking has happened wholly or not at all, and one that was confirmed is
   never lost.
9. A total is exactly the bill's lines less its `DISCOUNT`, and is never below R$ 0,00.
10. A discount that the till confirmed survives a crash. After one in the middle of a join, it's in
    exactly one basket, with the items.
11. A basket is never sold with another's goods because that one's file was copied over it. The
    copies that nothing can reveal are under Limits.
12. `prices` never accepts a list while silently ignoring a row or a column.
13. A closed basket is never shown with a total other than its receipt's.

## Other rules
### Prices, cases and mixes
- A product's count is all the basket's units of it and of the rest of its mix, loose or in cases.
  That count picks the price from the product's own rows, and *all* its units get it. So 12 units
  can cost less than 11. A case of N costs N times that price.
- Prices, mixes and what a case holds come from the list that's in force when the basket is totaled
  or closed, for all of its items. Units that were unpacked stay as they are under a later list.
- Quantities are whole units. Nothing is sold by weight, so nothing is ever rounded.
- A case is scanned, voided, split and joined whole, under its own code, and counts as a product
  wherever products are counted. `void` and `split` never reach inside one. Its line on a bill is
  marked `case price` when its units are below their price from 1.
- A scan's reply has the count of the scanned code, and what one of it now costs in this basket.
- `unpack` is refused for the first of these: there's no basket, the code isn't on the list, it
  isn't a sealed case, the basket has too few of it, or there would be too many units to count.
- A code that isn't on the price list can't be scanned. If a product leaves the list while it's in a
  basket, that basket has no total and can't be closed until the product is voided or listed again.
  Meanwhile it counts toward nothing, and doesn't stop other scans.
- A price list is refused whole if a product has no row from 1 unit, or if its later rows don't rise
  in quantity and drop in price. Amounts are typed with no thousands separator.
- It's also refused, naming a line, unless each case has just one row, with a name, with `N*CODE` in
  `holds`, and with no `from`, `price` or `mix`. N is from 2 up, and CODE is a product anywhere on
  the list, and not a case.
- `prices` names the first column that it doesn't know. Capitals matter in a heading, and plain
  spaces and tabs around it don't. No heading may be repeated. A column with no heading has to be
  blank, or the first line where it isn't is named.
- `prices` refuses an LF or a CR in any cell, naming the line where that row begins. A list that's
  already in force isn't held to this, or to the rules for columns that older versions lacked.
- A product's mix is the text in its first row, and its later rows have to leave that empty or
  repeat it. Capitals matter, and surrounding spaces don't. Empty means no mix.
- A count or an amount in centavos that wouldn't fit in 63 bits is refused. So a scan is refused if
  its product's count, with cases and mix, or the price of one case wouldn't fit. If a join or a new
  list makes one of those too large, the basket has no total until some is voided or split off.

### Discounts
- `discount` is refused for the first of these: the amount is miswritten, there's no basket, the
  basket has no total, or the amount is more than the goods cost before any discount. That goes for
  `discount 0` too. With no amount, or with two, it isn't a command.
- A discount stays through scans, voids, unpacking, parking, resuming, recovery and new price lists.
  A split leaves all of it in the basket in hand, and the new basket has none.
- It comes off after case prices, and changes no product's line. If the goods cost less than the
  discount, only what they cost comes off, and all of it applies again once they cost enough. If
  nothing comes off, there's no `DISCOUNT` line.
- A join adds the whole of both discounts, even one that was more than its own goods cost. It's
  refused if their sum in centavos wouldn't fit in 63 bits. The next `discount` replaces the sum.
- Every total that's printed for a basket, and the one that `close AMOUNT` checks, is after the
  discount.

### Tills and baskets
- A till has one basket at a time, and a scan with none is refused. Only one process can run under a
  till's name, which is up to 64 ASCII letters and digits. Codes are digits, and leading zeros
  count.
- A supervisor is anyone who may write to the shared folder. There's no sign-in.
- `prices` and `recover` never change the mode of a folder that exists. Users outside the group get
  what the umask allows, or for a price list, what the one that it replaces allowed.
- If a till dies after it has saved a change, but before it has shown `ok`, recovery keeps that
  change. It prints the last one that it kept, so that the operator knows where to go on.
- A till that's suspended or hung still owns its basket. Kill it before you recover.
- A till stops at a disk error, or when it can't print a reply, and leaves its basket for recovery.
  When it restarts, it names that basket, but doesn't take it back by itself.
- A basket that was being joined or split off when a till died can't be resumed until that till's
  basket has been recovered.
- A basket whose file is damaged, other than by a torn last line, is refused and left untouched.
  So is one that's shorter than at the basket's last park, join or split, or a parked one with no
  label that's longer. To accept it as it is, remove its file in sizes/.
- An old copy of a basket's file that's put back, as from a backup, is refused and left untouched if
  the basket has finished. If the basket has two files in baskets/, both are refused until someone
  removes one.
- A till whose open file is overwritten, replaced or removed stops at its next request, as at a disk
  error, and an older copy is then refused.
- Another basket's file that's copied over a parked, open or finished one is refused, naming the
  basket, and left untouched.
- From the moment that a close is in the journal until the basket is filed away, `list` and `show`
  give no total, and say that it's being closed.
- A till that finds its basket already in finished/ when it closes stops, as at a disk error.
- A join or a split is refused if the basket in hand has already taken in, or split off, that id.
- An empty basket can be closed, for R$ 0,00. That's how to get rid of one.
- Ids may be skipped. One is reused only if its files and its till's serial number have all been
  deleted. Finished baskets are kept until someone deletes them.

### Limits
- There's no repair command. A basket's file that's found to be an old copy, or cut short, is
  refused and never removed or repaired, so a person has to choose which copy is right.
- A basket from an older version gets its label when it's next resumed, and an old receipt never
  does. Until then, another unlabeled file can be copied over it unnoticed: one of the same size if
  it's parked, or any that isn't too short otherwise. Removing a basket's file in sizes/ also lets
  an unlabeled file pass for its own.
- A label has only the id. Another store's file for the same id is accepted if it begins with all
  that this basket had at its last park, join or split.
- A till compares its file's size, label and last line, so it misses an edit in place that keeps
  those. That file is refused as damaged when it's next read.
- There's no list of closed baskets outside the folder. A basket can be closed again if the whole
  folder is rolled back, or if its receipt is deleted from finished/ and an old copy is put back.
- If the end of a dead till's file is damaged, scans, voids, unpackings and discounts since the last
  park, join or split can be lost unnoticed.
- Recovery drops a last line that's cut off or has zeros, as a power cut leaves on the usual Linux
  disks. Any other garbage is refused as damage, and a person has to remove it.
- Stop the tills before you restore a backup. If a restore puts a new file in place of an open one,
  the basket looks abandoned until its till's next request, and the old copy can be recovered and
  sold.
