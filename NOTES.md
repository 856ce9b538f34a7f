# Notes

## Open questions about the spec
- **How does a price drop at a case quantity?** Here it works as on the shelf label of a Brazilian
  wholesaler: once a basket has that many units of a product, *all* of them get the lower price. So
  12 units can cost less than 11. The other reading gives the lower price to whole cases only.
- **Which prices apply if the list changes during a sale?** Those in force when the basket is
  totaled or closed, for all of its items. Prices taken at each scan would make the total depend on
  which cart was scanned first.
- **What if a till dies after it has saved a scan, but before it has shown `ok`?** Recovery keeps
  that scan, since nothing on disk can tell it from a confirmed one. It prints the last change that
  it kept, so that the operator knows where to go on.
- **Who is a supervisor?** Anyone who may write to the shared folder. There's no sign-in.
- **Are there goods sold by weight?** None: quantities are whole units, so nothing is ever rounded.
- **What should happen to a basket's file that's restored from a backup, or cut short?** It's
  refused, and never removed or repaired, so a person has to choose which copy is right. A repair
  command could let a supervisor do that without touching the folder.
- **Must "closed only once" outlast a restore?** It doesn't if the whole folder is rolled back, or
  if a receipt is deleted from finished/ and an old copy of its basket is put back: that basket can
  be closed again. Stopping it takes a list of closed ids that's kept for good, outside the folder.
- **Must a scan outlast damage to the end of a dead till's file?** Scans and voids since the last
  park, join or split can be lost that way unnoticed. Noting the size at each scan would show it, at
  three syncs for a scan in place of one.
- **May recovery drop a last line that's garbage?** It drops one that's cut off or has zeros, as a
  power cut leaves on the usual Linux disks. Any other is refused as damage, since it may be a
  confirmed scan. On a disk that leaves garbage in a torn write, a person then has to remove it.
- **Will backups be restored while tills run?** If a restore puts a new file in place of an open
  one, the till's lock isn't on it. Until that till's next request, the basket looks abandoned, and
  the old copy can be recovered and sold. Stopping the tills first avoids that.

## Rules that must always hold
1. Every scanned item is in exactly one basket, even after a crash in the middle of a join or a
   split. It leaves only when an operator voids it.
2. A basket is closed only once, and its receipt never changes afterward.
3. The same goods cost the same, to the centavo, however they were divided among tills.
4. Joining baskets never makes the shopkeeper pay more.
5. A scan that the till confirmed is never lost, even if the till is killed or the power fails.
6. Only one till has a basket at a time, and nobody can take it from a till that's alive.

## Other rules
- A till has one basket at a time, and a scan with none is refused. Only one process can run under a
  till's name, which is up to 64 ASCII letters and digits. Codes are digits, and leading zeros
  count.
- A till that's suspended or hung still owns its basket. Kill it before you recover.
- A till stops at a disk error, or when it can't print a reply, and leaves its basket for recovery.
  When it restarts, it names that basket, but doesn't take it back by itself.
- A basket that was being joined or split off when a till died can't be resumed until that till's
  basket has been recovered.
- A basket whose file is damaged, other than by a torn last line, is refused and left untouched.
  So is one that's shorter than at the basket's last park, join or split. To accept it as it is,
  remove its file in sizes/.
- An old copy of a basket's file that's put back, as from a backup, is refused and left untouched if
  the basket has finished. If the basket has two files in baskets/, both are refused until someone
  removes one.
- A till whose open file is overwritten, replaced or removed stops at its next request, as at a disk
  error, and an older copy is then refused.
- A till that finds its basket already in finished/ when it closes stops, as at a disk error.
- A join or a split is refused if the basket in hand has already taken in, or split off, that id.
- A code that isn't on the price list can't be scanned. If a product leaves the list while it's in a
  basket, that basket has no total and can't be closed until the product is voided or listed again.
- A price list is refused whole if a product has no row from 1 unit, or if its later rows don't rise
  in quantity and drop in price. Amounts are typed with no thousands separator.
- A count or a total in centavos that wouldn't fit in 63 bits is refused.
- An empty basket can be closed, for R$ 0,00. That's how to get rid of one.
- Ids may be skipped. One is reused only if its files and its till's serial number have all been
  deleted. Finished baskets are kept until someone deletes them.
