# Baskets Between Tills

This Linux program runs the checkout tills of a wholesale store, where prices drop at case
quantities. The tills park, resume, split and join baskets through a shared folder. So a
shopkeeper's three carts can be scanned at three tills and paid for at one, at the prices that they
reach together. If a till dies, a supervisor recovers its basket, up to the last confirmed scan.

## Try it

Run these lines from the project's folder. They build the program, set up a store in a temporary
folder, scan five milks at one till, and pay for them at another, with seven more and a bag of rice.

    stet build
    shop=$(mktemp -d)
    baskets() { tmp/main --store "$shop" "$@"; }

    baskets prices example/prices.csv
    printf 'new\n5*7891000100103\npark\n' | baskets till 1
    printf 'new\n7*7891000100103\n7896006711117\njoin 1-1\nclose\n' | baskets till 2

The second till prints this. Together the milks make a dozen, so each drops from 5,49 to 4,99.

    ok started 2-1
    ok 7 x Leite 1 L: 7 in the basket at 5,49
    ok 1 x Arroz 5 kg: 1 in the basket at 28,90
    ok joined 1-1 into 2-1: 2 products, R$ 88,78
    7891000100103  Leite 1 L   12 x   4,99  59,88  case price
    7896006711117  Arroz 5 kg   1 x  28,90  28,90
    TOTAL R$ 88,78
    ok closed 2-1

## Commands

Every command takes the shared folder as `--store FOLDER`.

| Command | What it does |
|-|-|
| `prices FILE` | Checks a price list, and puts it in force at every till. The first one sets up the folder. |
| `till NAME` | Runs a till, which reads lines from a keyboard or a scanner. |
| `list` | Lists the baskets that are parked, open, or abandoned by a dead till. |
| `show BASKET` | Prints an itemized total, or a closed basket's receipt. |
| `recover BASKET` | Parks an abandoned basket, after finishing or undoing a join or a split that was under way, and prints the last change that it kept. One that had been closed stays closed. |

| At a till | What it does |
|-|-|
| `new` | Starts a basket, with an id such as `2-1`. |
| `CODE` or `N*CODE` | Scans one unit or sealed case, or N. |
| `void [N*]CODE` | Takes back a scan. |
| `unpack [N*]CODE` | Turns one sealed case, or N, into the loose units that the price list gives. |
| `discount AMOUNT` | Takes an agreed amount off this basket, in place of any earlier discount. `discount 0` removes it. |
| `total` | Shows the itemized total. |
| `park`, `resume BASKET` | Leaves the basket for any till, or claims a parked one. |
| `join BASKET` | Moves all of a parked basket into this one, and adds their discounts. |
| `split [N*]CODE ...` | Moves those items to a new basket, and parks that. The discount stays here. |
| `close [AMOUNT]` | Finishes the sale, and prints the receipt. With an amount, only if that's the total. |

A reply's last line starts with `ok` or `refused`, and `ok` means that the change is on the disk. A
till parks its basket when its input ends or fails, or at SIGTERM, SIGINT or SIGHUP. The exit code
is 1 if anything was refused, 2 for a wrong command line, and 3 if a file or the output failed.

A discount can't be more than the goods cost when it's typed. It comes off after case prices, on a
`DISCOUNT` line above `TOTAL`, and changes no product's line. If the goods later cost less, only
that much comes off.

## The price list

A price list is a CSV file with the columns `code;name;from;price`, as in
[example/prices.csv](example/prices.csv). It has a row for each product from 1 unit, and one for
each quantity at which its price drops. It may also have either or both of these columns:

- `holds` makes a row a sealed case, as in `17891000100100;Leite caixa;;;;12*7891000100103`. A case
  has no price of its own, and costs what its units would cost loose.
- `mix` counts products together, if their first rows have the same text in it.

All of a basket's units of a product and of the rest of its mix, loose or in cases, make one count.
That picks the price from the product's own rows, and every unit gets it. So 12 units can cost less
than 11.

`prices` refuses a list with any other column, unless that has no heading and is empty, or with a
line break in a cell. When a list is refused, the old prices stay in force.

## Setting up a store for several users

Tills that run as different users need a common group, and umask 002. A supervisor has to be in that
group, or be root, and may have any umask: a price list, and any folder that `prices` or `recover`
makes, is readable and writable by its group. To give a new store to the group `tills`, make its
folder before the first `prices`. The set-group-ID bit passes the group on to all that's made in it.

    sudo install -d -g tills -m 2770 shop

For a store that already exists, stop the tills and run:

    sudo chgrp -R tills shop
    sudo chmod -R g+rwX shop
    sudo chmod g+s shop shop/*/   # Leave out shop/*/ if no till has run yet.

## Upgrading

Stores, baskets and receipts from older versions still open, and a price list that's already in
force goes on working, even if `prices` would now refuse it.

Upgrade all of a store's tills and supervisors together, since an older version may misprice or
refuse this one's price lists, and takes its baskets and receipts for damaged ones.

## Limits

These can come up in everyday use:

- `last change` can't tell like scans apart, so check the count after a recovery.
- `list` or `show` can miss a basket that changes hands twice in an instant.
- A last line without a newline counts as whole, at a till or in a price list.
- Only local disks have been tested, and not NFS or SMB.

The program refuses a basket's file that it finds to be damaged, out of date or another basket's.
There's no repair command, so a person has to choose which copy is right. The checks have these
limits:

- Restoring a whole backup can double or lose goods unnoticed, and lets a basket be closed again. A
  basket can also be closed again if its receipt is deleted from finished/ and an old copy is put
  back.
- Stop the tills before you restore anything. If a new file takes the place of an open one, the
  basket looks abandoned until its till's next request, and the old copy can be recovered and sold.
- If the end of a dead till's file is damaged, the changes since its last park, join or split can be
  lost unnoticed. Recovery drops a last line that's cut off or has zeros, as a power cut leaves on
  the usual Linux disks. Any other garbage is refused, and a person has to remove it.
- A running till misses an edit to its file that keeps the size, the label and the last line. That
  file is refused as damaged when it's next read.
- A file's label has only the basket's id. Another store's file for the same id is accepted if it
  begins with all that this basket had at its last park, join or split.
- A basket from an older version has no label until it's resumed, and an old receipt never gets one.
  Until then, another unlabeled file can be copied over it unnoticed: one of the same size if it's
  parked, or any that isn't too short otherwise. Removing a basket's file in sizes/ also lets an
  unlabeled file pass for its own.

## How it works

A basket is a journal of checksummed events. A till owns it by an `flock`, which the kernel releases
if the till dies, and hands it over by a rename, as from `1-1.open.1` to `1-1.parked`. A join or a
split happens at one line in one journal, and recovery makes the other basket agree with that line
([src/transfer.stet](src/transfer.stet)). No lock covers the whole store.

An old copy of a journal, or one that has lost its last lines, still has good checksums. So before a
basket is used, it's compared with the rest of the folder ([src/traces.stet](src/traces.stet)):
finished/, any second file, and its fingerprint in sizes/. That's the size and checksum that it had
when it was started, or at its last park, join or split. A journal also has a label with its
basket's id, so it's refused under any other basket's name.

| To work on | Look in src/ at |
|-|-|
| The commands and their replies | main, till, request, supervisor, survey, wording and refusal |
| The price list | prices for the rule, price_csv for the format, and price_file for the list in force |
| Totals | bill for the code, price_spec for what it has to compute, and price_proofs for the rules that follow |
| What's in a basket | items, basket and cases |
| Baskets on the disk | store, names, held, transfer, journal, saved_event and traces |
| The tests' helpers | shop.tests, mishaps.tests and basket_files.tests |
| What an upgrade promises | upgrades.tests |

`stet prove` checks the proofs below, and `stet test --scripts` runs the tests. Run both with
`--thorough` before you land a change.

## What's proved

Each proof is about the steps that one process takes, whatever the disk answers. None says what the
disk holds after a crash, or what another process does meanwhile.

- **Prices.** A bill has a line for each product and each kind of case. A unit is at the lowest
  price that the count of its product and its mix, loose or in cases, has earned. A case costs
  exactly what its units do. Under one price list, two baskets with the same goods and discount have
  the same total, and a joined basket never costs more than the two did apart, after discounts too.
- **Discounts.** A bill takes off the whole discount, or what the goods cost if that's less. Its
  total is exactly its lines less what came off, and is never below R$ 0,00. Scans, voids and
  unpacking leave the discount as it is. `discount` succeeds only if the goods cost at least that
  much, by the price list that it has just read.
- **Scans.** A scan or a void changes just its own product's count, by just the quantity that was
  asked for.
- **Unpacking.** `unpack` swaps just the cases that were asked for, for just the units that they
  hold, and the total stays the same. Both go by the price list that it has just read.
- **Saving.** A scan, a void, an unpacking or a discount doesn't succeed until its line has been
  written to the basket's journal and synced. An unpacking is a single line.
- **Joins and splits.** In a join, the basket in hand gains exactly the parked one's items and
  discount. In a split, it loses exactly the items that were saved for the new one, and keeps its
  discount. That these are the basket or the items that the operator named is only tested.
- **Finishing or undoing a join or a split.** The till, or recovery, removes the other basket if the
  journal of the basket in hand has its items, and parks it otherwise. So the two have the same
  items and discounts between them either way. Recovery does this for every unfinished join or
  split that it finds, before it parks or files away the dead till's basket. That it finds them all
  after a crash is only tested.
- **Closing.** `close` saves the bill of the basket in hand, with its discount and at the prices
  that it has just read, and its reply is made from that same bill. `close AMOUNT` saves nothing
  unless that's the total.
- **Closing once.** A basket that's closed, or joined into another, can't be changed again. `close`
  succeeds only by creating the basket's file in finished/ where there was none, and recovery never
  changes what such a file holds. A basket isn't resumed or joined if that file is found, but
  finding it is only tested. If someone deletes it and puts an old copy back, the basket can be
  closed again.
- **Locks.** A basket's file is locked before it's claimed or recovered, and is then checked to have
  the basket's name still. A new one is locked before it gets its name. That the lock is kept from
  then on, and keeps other processes out, is only tested.
- **Stopping.** However its input ends, a till doesn't stop with a basket in hand unless a file or
  its output has failed. That it parks the basket is only tested.

These rules rely on four jobs that are only tested:

- **Reading** what's typed, and the price list.
- **Rebuilding a basket from its journal.** It's proved that resuming, joining and recovery hand the
  whole file to that job, and that recovery keeps every line that it accepts. It isn't proved that
  it accepts every good line, or reads each as the change that was saved.
- **Printing** replies, bills and receipts, with their amounts and the `case price` mark. Only
  `close` is proved to take the total that it prints from the basket's own items and discount.
- **Accepting a valid request.** Most of the proofs say what a request does if it succeeds, and not
  when it's refused.

## What's checked at run time

Whenever a journal is read, its checksums are checked, and that it isn't another basket's, an old
copy or cut short, within the [limits](#limits) above. Before each request, and before it
saves a receipt, a till checks that its basket's name still leads to its own file, with the size,
the label and the last line that it left. It's also checked that only a basket that has ended is
filed away.

## What's only tested

- **A crash loses or doubles no item or discount, and leaves no change half done.** One that was
  confirmed is always kept. A simulation kills a till before each file operation of a scan, void,
  unpacking, discount, park, join, split and close. It also cuts the power and fails the disk,
  during those and during recovery. Histories of up to ten steps, with a crash in each, are compared
  with a model. `test/kills.py` kills four real tills 240 times.
- **One till has a basket, and one closes it.** Tills and supervisors race in simulation, a claim is
  stalled before each of its file operations, and `test/run.sh` uses the kernel's own locks.
- **Damaged files and old copies are refused,** apart from the case that's proved above.
- **Another basket's file is refused.** Generated baskets, with and without labels, are copied over
  parked, open and abandoned ones. One is also copied at each file operation of a scan and a close.
- **What a supervisor sets up or recovers is the tills' to use.** Owners and modes are compared on a
  simulated disk, and no test runs as a second real user.
- **A closed basket is shown with no total but its receipt's.** A till is killed before each file
  operation of a close, and then the prices change.
- **`prices` ignores no row or column,** over combinations of headings and of quotes.
- **Older stores still open.** The tests write their files byte for byte, and then use them.
- **Whole sales cost what the shelves say.** Generated sales, with cases, mixes, unpacking and
  discounts, are compared with a model of the shelf prices.
- **The remaining replies are right.** Tests cover `list` and `show`, and that the commands which
  aren't named under Saving also say `ok` only after they've saved.
