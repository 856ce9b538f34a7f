# Reviews

## 2027-01-07, at 18618dd

The examples use a fresh store with this list, unless they give another:

    code;name;from;price;holds
    10;Leite;1;5,49;
    10;;12;4,99;
    110;Leite caixa;;;12*10
    30;Sal;1;2,15;

### What was tried
- 1,500 random pairs of baskets with cases, mixes, voids, unpacking and discounts, against a separate
  model. Each till was killed around a join or a split, 930 times in the middle of one, and so were
  two supervisors who were recovering at once. Every count and total was right.
- Discounts of 0, of all that the goods cost and of a centavo more, counts and amounts at the 63-bit
  limit, and a price list that's changed, damaged or removed under a running till.
- Lists with a byte order mark, CRLF, odd headers, quotes, and names with control characters or a
  false `TOTAL` line. Receipts and `help` fed to a till, and a line of 50 MB.
- Signals in the middle of scans, closed and full outputs, links, and files that were cut short,
  replaced or restored.
- A basket of 20,000 products from a list of 50,000: 9 s to scan, and 0.1 s to split, join and close.
  `list` took 0.15 s for 1,000 baskets of 500 products.

Power cuts, disk errors and a second user weren't tried.

### Bugs
Both need unusual conditions. None was found in prices, discounts or recovery after a kill.

**1. A till doesn't notice that its open file was overwritten by one of the same size, and sells the
wrong goods.** Two baskets with the same number of like scans have files of the same size.
- Input: at till 2, `new`, `3*30`, `park`. At till 1, `new`, `5*10`. While till 1 is running, run
  `cp baskets/2-1.parked baskets/1-1.open.1` in the store. Then at till 1, `park`, `resume 1-1`,
  `close`.
- Right answer: the till stops at `park`, with exit code 3. NOTES.md says, "A till whose open file
  is overwritten, replaced or removed stops at its next request".
- What it did: it said `ok` each time, and closed 1-1 as 3 Sal for R$ 6,45, in place of 5 Leite for
  R$ 27,45. The milk was in no basket, and 2-1 then sold the same salt again.
- With `10` and `close` after the copy instead, it said `ok closed 1-1` and exited with 0, but the
  receipt was lost: `show 1-1` said `the file of 1-1 is damaged at line 2`.

**2. `list` can leave out a basket that's changing hands, without a word.**
- Input: at till 1, `new`, `10`, `park`. Then run `yes $'resume 1-1\npark' | baskets till 1`, and
  meanwhile run `baskets list` a few thousand times.
- Right answer: a line for 1-1 every time. It's always parked or open, and README.md says that
  `list` lists those.
- What it did: it printed nothing in 2 runs of 3,000. In a second trial, it printed nothing and
  exited with 0 in 1 run of 5,000. `show 1-1` was refused in 2 runs of 3,000, once with
  `1-1 is open at till 1`, though it shows open baskets otherwise.
- Nothing is lost, and this was only seen with a till that's driven far faster than a person types.

### For the owner to decide
README.md or NOTES.md names these gaps, wholly or in part. Each was reproduced.

1. **Should a restored backup be able to double or lose goods unnoticed?** NOTES.md warns that a
   rollback lets a basket be closed again, which it does, as does deleting a receipt and putting an
   old copy back. But copying a whole backup over the folder (`cp -a backup/. shop/`) does more,
   even with the tills stopped, and though NOTES.md says that a restored file is refused:
   - Park `12*10`, back up, `split 5*10` and restore. `list` has 1-1 at R$ 59,88 and 1-2 at R$ 27,45,
     which is 17 milks for the 12 that were scanned.
   - Park `5*10`, back up, scan `7*10` more and restore. The basket closes with 5, for R$ 27,45.
   - After a join, the restored basket closes without the joined goods, and the other is refused as
     an old copy.
2. **Should a join add discounts?** This is NOTES.md's open question. `discount 5` on both baskets
   takes off R$ 10,00. Also, `new`, `110`, `discount 50`, `void 110`, `park` leaves an empty basket
   whose discount isn't on its bill. Joining it to a basket of R$ 59,88 makes that R$ 9,88.
3. **May damage to the end of a dead till's file lose a confirmed change?** With just the last byte
   cut off, `recover` succeeded without a confirmed `discount 1`: R$ 29,60 in place of R$ 28,60. The
   only sign was `last change`. A last line of garbage blocks recovery instead.
4. **May a live till's basket be sold from an old copy?** After `5*10` and `7*10`, a copy from
   between the two was renamed over the open file. It was recovered and closed at another till for
   R$ 27,45, in place of R$ 59,88, before the first till noticed.
5. **Is "upgrade every till" enough?** A build from before mixes charged R$ 20,10 for a mix that
   costs R$ 17,70, without a word, and called a receipt with a discount damaged.

These aren't named anywhere, and could be what's wanted:

6. **Should a price list's unknown columns be refused?** With the header `code;name;from;price;Mix`,
   the list is accepted and has no mixes. That also made the R$ 17,70 into R$ 20,10.
7. **Should a name with a line break be refused?** The rows `10;"Cano;1;3`, `10;;3;2` and
   `20;Cano 3/4";1;30` are valid CSV for one product. So that stray quote is accepted, with
   `1 product priced`, and 10 sells at R$ 30,00 in place of R$ 3,00.
8. **Should one basket's file be refused under another's name?** As in bug 1, but with both parked,
   `cp baskets/2-1.parked baskets/1-1.parked` leaves both listed at R$ 6,45, and the milk is gone.

## 2027-01-07, a second review, at d79ca9d

The code is the same as above, so those two bugs still stand. The examples use the same list.

### What was tried
- Disk errors in the built program, injected by `strace`: 832 runs of a sale with an unpacking,
  discounts, a join, a split and a close, each failing at another system call. Then 2,517 failures
  in `recover`, over the 21 states that those left. No confirmed change was lost, and nothing was
  doubled. Writes that were cut short by a file size limit were recovered too.
- A real terminal: hanging up, Ctrl-C, Ctrl-D, Ctrl-S and SIGTERM with a line half typed, a
  suspended till, and a receipt of 5,000 lines.
- A supervisor's umask, odd folder and till names, sizes/ or finished/ taken away, odd numbers and
  repeated columns in a list, and every Unicode character in names, through to a saved receipt.
- 10,000 sales at one till, whose memory and open files stayed level. With its serial number then
  deleted, and 1,000 baskets parked, `new` took 2 s and reused no id.

Power cuts and a second user still weren't tried. In the trace of one sale, every write and rename
was synced before its `ok`.

### Bugs
Neither loses goods or changes what's charged.

**1. The first `prices` shuts out tills of other users, unless the supervisor's umask allows them.**
- Input: with no store yet, run `(umask 077; baskets prices list.csv)`.
- Right answer: a store that the tills' group can use. README.md says that a supervisor "may have
  any umask", and that the first `prices` sets up the folder.
- What it did: it said `3 products priced`, and left the folder at mode 700 and prices.csv at 600.
  Under the usual umask of 022, the folder is 755, so the group can't make baskets/ in it. In a
  folder that was made beforehand with mode 2775, umask 077 still left prices.csv at 600. Running
  `prices` again under umask 002 mended none of these.
- Likewise, `recover` under umask 022, in a store without sizes/, made that folder with mode 755.
- The modes were seen with `stat`. No till was run as another user.

**2. `list` gives a closed basket a total that isn't its receipt's.**
- Input: `new`, `5*10`, `close`, with the till killed just after the receipt reaches finished/, as
  by `strace -f -e inject=unlinkat:signal=KILL:when=2`. Raise Leite to 6,00, and run `list`.
- Right answer: R$ 27,45, or no total and a word that it's closed or being closed. The sale is
  final at that amount, and NOTES.md says that a receipt never changes.
- What it did: `1-1  abandoned by till 1  1 product, R$ 30,00`, just as for an unpaid basket.
  `recover 1-1` then said `1-1 had been closed`, with `TOTAL R$ 27,45`. The same happened when the
  sync of the `close` failed.

### For the owner to decide
Each was reproduced. NOTES.md names the first four, wholly or in part.

1. **Is `last change` enough for the operator to know where to go on?** Scan `10` three times, with
   a disk error in the third, so that two are confirmed. Recovery keeps two if the write failed, and
   three if the sync did. Both say `last change: scanned 1*10`, and only the total differs. Unless
   the operator checks the count, the shopkeeper may pay for a milk too many or too few.
2. **Should damage to one basket of an unfinished join strand the other?** With 2-1 being joined
   into 1-1 and either file damaged, `recover` refuses both. If a damaged 1-1 is then removed, the
   intact 2-1 still says `recover 1-1`, and that says `there's no basket 1-1`.
3. **Should a split warn that it leaves a discount unused?** `5*10`, `discount 5`, `split 5*10`
   turns R$ 22,45 into R$ 0,00 and R$ 27,45, and neither receipt mentions the discount.
4. **Should SIGTERM park a till whose screen is paused?** After Ctrl-S and a scan, the till still
   held its basket 20 s after SIGTERM, and parked it only at Ctrl-Q.
5. **Should input that ends in the middle of a line be obeyed?** With R$ 29,60 in the basket,
   `close 27,45` is refused. But if a pipe ends after its `close `, the sale is closed for good. A
   terminal that hangs up there parks the basket. Likewise, a price list that's cut off at
   `10;;12;4` is accepted, and sells at 4,00 in place of 4,99.
6. **Should two mixes that look the same be one?** `maçã` with its accents composed on one row, and
   as combining marks on another, made two mixes: R$ 20,10 in place of R$ 17,70.
7. **Should one unreadable file stop `list`?** A read error on one basket made it exit with 3, and
   list none of the others.
