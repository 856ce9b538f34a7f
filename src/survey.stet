// Shows baskets without claiming them, so that looking never holds up a till.
import io
import unicode
import ./basket { Basket, Ending }
import ./journal
import ./names { BasketId, Entry }
import ./price_file { PriceFile }
import ./refusal { Refused }
import ./store { Store }
import ./traces { Traces }
import ./wording

data Sighting { entry: Entry, is_abandoned: Bool, traces: Traces, contents: List<u8> }

// A line for each basket that isn't finished. It can't be refused, so that damage to one basket
// goes in that basket's line, and doesn't hide the others.
pub fn list(store: Store) -> Text fails io.Error {
  var prices = PriceFile.in_store(store), rows = List<List<Text>>()
  for seen in look(store, _ => true) {
    summary = match seen.entry.place {
      :parked | :open(_) => seen.summarize(store, edit prices) catch Refused(refused) {
        refused.reason
      }
      // Its items may be counted in the other basket.
      :joining(_) | :splitting(_) => ""
    }

    rows.push([Text(seen.entry.id), seen.status(), summary])
  }

  unicode.format_table(rows, [])
}

// A basket's itemized total, or its receipt if it's closed.
pub fn show(store: Store, id: BasketId) -> Text {
  sightings = look(store, entry => entry.id == id)
    .filter(seen => not seen.traces.has_finished_since(seen.contents))
  [seen, ..] = sightings
    else return describe_ending(id, store.find_finished(id) else fail store.explain_absence(id))

  traces.check_one_file(sightings.map(other => other.entry), seen.entry)
  if seen.entry.place is :joining(_) | :splitting(_) { fail store.explain_absence(id) }
  found = seen.unpaid_basket(store)
  var prices = PriceFile.in_store(store)
  "{id} is {seen.status()}\n{wording.itemize(prices.bill_for(found.items, found.discount))}\n"
}

fn describe_ending(id: BasketId, ending: Ending) -> Text {
  match ending {
    :closed(receipt) => "{id} is closed\n{wording.itemize(receipt)}\n"
    :joined_into(target) => "{id} was joined into {target}\n"
  }
}

// Items only change baskets while a file changes its name. So this starts again if any name has
// changed meanwhile, and doesn't see a join's items in both baskets.
fn look(store: Store, is_wanted: fn(Entry) -> Bool) -> List<Sighting> {
  loop {
    entries = store.entries()
    wanted = entries.filter(is_wanted)
    seen = wanted.filter_map(entry => look_at(store, entry))
    store.sync_entries()
    if store.entries() == entries { return seen }
  }
}

fn look_at(store: Store, entry: Entry) -> Sighting? {
  // In the other order, a basket that had just been closed would look like an old copy.
  claim before io.File.read_exact(_, _, _) { Traces.read returned _ }

  file = io.open(store.path_of(entry)) catch io.Error { reason: :missing, .. } { return none }
  is_abandoned = entry.place is :open(_) and not is_locked(file)
  known = Traces.read(store, entry)
  contents = file.read_exact(0, file.size()) else fail file.error(:changed)
  Sighting { entry, is_abandoned, traces: known, contents }
}

fn is_locked(file: io.File) -> Bool {
  file.lock(wait: 0s, shared: true) catch io.Error { reason: :busy, .. } { return true }
  file.unlock()
  false
}

fn Sighting.unpaid_basket(self, store: Store) -> Basket {
  // Its callers go by today's prices, which a closed basket is never shown at.
  claim if succeeds { result.ending is none }

  is_parked = @entry.place is :parked
  replayed = (if is_parked {
    journal.replay_whole(@contents, @entry.id)
  } else {
    journal.replay(@contents, @entry.id)
  }) catch flaw {
    fail flaw.refusal(@entry.id)
  }

  @traces.check(store, @contents, replayed)

  // Until it's filed away, a close may not be on the disk, so there's no receipt to show.
  if replayed.basket.ending is not none {
    fail Refused { reason: "{@entry.id} is being closed; if that's stuck, recover {@entry.id}" }
  }

  replayed.basket
}

fn Sighting.summarize(self, store: Store, edit prices: PriceFile) -> Text {
  found = @unpaid_basket(store)
  wording.summarize(edit prices, found.items, found.discount)
}

fn Sighting.status(self) -> Text {
  match @entry.place {
    :parked => "parked"
    :open(till) => if @is_abandoned { "abandoned by till {till}" } else { "open at till {till}" }
    :joining(target) => "being joined into {target}"
    :splitting(source) => "being split from {source}"
  }
}
