// What a supervisor changes: the price list, and a dead till's basket. Whatever the supervisor's
// umask, the tills' group can use all that these make.
import file_details
import io
import unix { ProcessControl }
import ./held { Held }
import ./names { BasketId }
import ./price_csv
import ./price_file { PriceFile }
import ./refusal { Refused }
import ./store { Store }
import ./transfer
import ./wording

// Checks a list, and puts it in force at every till at once. The first list sets up the folder.
// Returns what to print.
pub fn install_prices(folder: Path, contents: [u8]) -> Text {
  claim before io.save(_, saved, _) {
    any price_csv.parse_proposed(checked) returned _ { checked == saved }
  }

  open_umask_to_group()
  list = price_csv.parse_proposed(contents) catch invalid { fail invalid.refusal() }
  path = Store.set_up(folder).prices_path()
  open_file_to_group(path)  // A save keeps the mode of the file that it replaces.
  io.save(path, contents)
  "{wording.count_products(list.size())} priced\n"
}

// Takes a basket from a dead till, and puts it where its journal says that it belongs. It can be
// interrupted at any point, and run again. Returns what to print.
pub fn recover(store: Store, id: BasketId) -> Text {
  // Once it's parked or filed away, nobody would settle the baskets that are tied to it.
  claim before Held.park(basket) {
    if basket.entry.place is :open(_) {
      any transfer.settle_interrupted(_, decider) returned _ { decider.entry == basket.entry }
    }
  }

  claim before Held.discard(basket) {
    if basket.entry.place is :open(_) {
      any transfer.settle_interrupted(_, decider) returned _ { decider.entry == basket.entry }
    }
  }

  // It has no other way to remove a basket, or to replace a receipt.
  claim never uses files except [
    files.read,
    Held.take_over,
    transfer.settle_interrupted,
    Held.finish_filing,
    Held.park,
  ]

  open_umask_to_group()
  entry = store.find(id) else fail store.explain_absence(id)
  if entry.place is :parked {
    fail Refused { reason: "{id} is parked, so any till can resume it" }
  }

  if entry.place is not :open(_) { fail store.explain_absence(id) }

  basket = Held.take_over(store, entry)
  settled = transfer.settle_interrupted(store, basket)
  last_change = basket.journal.last_event?.describe() else "none"
  match copy basket.journal.basket.ending {
    some(:closed(receipt)) => {
      basket.finish_filing()
      "{id} had been closed\n{wording.itemize(receipt)}\n"
    }
    some(:joined_into(_)) => fail Refused { reason: "{id} is finished" }
    none => {
      var prices = PriceFile.in_store(store)
      summary = wording.summarize(edit prices, basket.items(), basket.discount())
      basket.park()
      "{settled}recovered and parked {id}: {summary}\nlast change: {last_change}\n"
    }
  }
}

// From now on, the umask holds back only users outside the group. With a chmod after each new
// folder, a crash in between would leave one that shuts the tills out for good.
fn open_umask_to_group() {
  others = 0o007
  inherited = ProcessControl.umask(others)  // It can only be read by setting it.
  _ = ProcessControl.umask(inherited & others)
}

fn open_file_to_group(path: Path) {
  found = file_details.metadata(path, follow: true) else return
  wanted = found.mode | 0o060
  if found.mode == wanted { return }  // It may be a colleague's, and then its mode can't be set.
  file_details.set_metadata(io.open_to_write(path, create: false), mode: wanted)
}
