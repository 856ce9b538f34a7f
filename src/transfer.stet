// Moves items between the basket in hand and another. That changes two files, so one line in the
// journal of the basket in hand decides for both:
//
// 1. The other basket gets a name that ties it to this one. No till can claim it under that name.
// 2. The line is committed. This is the moment at which the items move.
// 3. The other basket is settled: it goes where this journal says that it belongs.
//
// After a crash, recovery does step 3, which finishes the move or undoes it.
import ./basket { Basket, Event }
import ./held { Held }
import ./items { Code, Items }
import ./names { BasketId, Entry, TillName }
import ./refusal { Refused }
import ./store { Store }

// What's to become of a basket that's tied to another.
pub table Outcome | wording: Str {
  join_made       | "was joined in"
  join_undone     | "wasn't joined in, and is parked again"
  split_made      | "was split off, and is parked"
  split_undone    | "wasn't split off"
}

spec fn is_tied(tied: Entry, decider: BasketId) -> Bool {
  tied.place == :joining(decider) or tied.place == :splitting(decider)
}

// Whether the items of a tied basket are in the deciding one: they've come in, or haven't left.
spec fn has_items_of(decider: Basket, tied: Entry) -> Bool {
  if tied.place is :joining(_) {
    decider.taken_in.has(tied.id)
  } else {
    not decider.split_off.has(tied.id)
  }
}

// How many units of a product two baskets will have between them, if they're settled as they are.
spec fn count_once_settled(decider: Held, tied: Held, code: Code) -> Int {
  kept = if has_items_of(decider.journal.basket, tied.entry) { 0 } else { tied.items().count(code) }
  decider.items().count(code) + kept
}

// The same for their discounts, in centavos.
spec fn discount_once_settled(decider: Held, tied: Held) -> Int {
  kept = if has_items_of(decider.journal.basket, tied.entry) { 0 } else { tied.discount().units }
  decider.discount().units + kept
}

// Whether this event moves exactly the tied basket's items and discount, which haven't moved yet.
spec fn is_due(event: Event, decider: Held, tied: Held) -> Bool {
  match event {
    :took_in(id, items, discount) => id == tied.entry.id
      and tied.entry.place == :joining(decider.entry.id)
      and not decider.journal.basket.taken_in.has(id)
      and discount == tied.discount()
      and every code: Code { items.count(code) == tied.items().count(code) }
    :gave_up(id, items) => id == tied.entry.id
      and tied.entry.place == :splitting(decider.entry.id)
      and not decider.journal.basket.split_off.has(id)
      and tied.discount() == 0
      and every code: Code { items.count(code) == tied.items().count(code) }
    else => false
  }
}

fn outcome(decider: Basket, tied: Entry) -> Outcome {
  claim (result is :join_made | :split_undone) == has_items_of(decider, tied)
  claim (result is :join_made | :join_undone) == (tied.place is :joining(_))

  match tied.place {
    :joining(_) => if decider.taken_in.has(tied.id) { :join_made } else { :join_undone }
    :splitting(_) => if decider.split_off.has(tied.id) { :split_made } else { :split_undone }
    :parked | :open(_) => panic("only a basket that's tied to another is settled")
  }
}

pub fn join(store: Store, edit target: Held, id: BasketId) {
  // The basket in hand gains exactly what the parked one had.
  claim if succeeds {
    any Held.lock_parked(_, locked) returned source {
      locked == id and every code: Code {
        target.items().count(code) == (old target).items().count(code) + source.items().count(code)
      }
    }
  }

  claim if succeeds {
    any Held.lock_parked(_, locked) returned source {
      locked == id
        and target.discount().units == (old target).discount().units + source.discount().units
    }
  }

  claim before decide(_, _, _) { Held.move_to returned _ }

  // A crash before the line leaves what the two baskets had.
  claim before decide(decider, _, tied) {
    any Held.lock_parked(_, locked) returned source {
      locked == id and tied.entry.id == id and every code: Code {
        count_once_settled(decider, tied, code)
          == (old target).items().count(code) + source.items().count(code)
      }
    }
  }

  var source = Held.lock_parked(store, id)
  if target.journal.basket.taken_in.has(id) {
    fail Refused { reason: "{id} was joined into {target.entry.id}" }
  }

  source.move_to(:joining(target.entry.id))

  // The discount moves in the same line as the items, so that no crash can part them.
  decide(edit target, :took_in(id, source.items(), source.discount()), source)
}

// Returns the id of the new basket, which is parked.
pub fn split(store: Store, till: TillName, edit source: Held, part: Items) -> BasketId {
  // The new basket has been given exactly what this one then loses.
  claim before decide(_, _, _) {
    any Held.commit(_, event) returned _ {
      event is :split_from(_, given) and identical(given, part)
    }
  }

  claim if succeeds {
    every code: Code {
      source.items().count(code) == (old source).items().count(code) - part.count(code)
    }
  }

  // All of the discount stays with this one.
  claim if succeeds { source.discount() == (old source).discount() }
  claim before decide(_, _, tied) { tied.discount() == 0 }

  // A crash before the line leaves what the one basket had.
  claim before decide(decider, _, tied) {
    every code: Code {
      count_once_settled(decider, tied, code) == (old source).items().count(code)
    }
  }

  var target = Held.create(store, till, :splitting(source.entry.id))
  id = target.entry.id

  // An id comes round again only if its files and the till's serial number have all been deleted.
  if source.journal.basket.split_off.has(id) {
    target.discard()
    fail Refused { reason: "{id} was split off before; try again" }
  }

  target.commit(:split_from(source.entry.id, part))

  // Its line is about to be the only place where these items are counted.
  target.note_fingerprint()
  decide(edit source, :gave_up(id, part), target)
  id
}

fn decide(edit decider: Held, event: Event, take tied: Held) {
  proved require is_due(event, decider, tied)

  // No item is lost or doubled, whether or not the line is in the journal that settles them.
  claim every code: Code {
    count_once_settled(decider, tied, code) == count_once_settled(old decider, tied, code)
  }

  claim before settle(by, settled) {
    identical(settled.entry, tied.entry) and every code: Code {
      count_once_settled(by, settled, code) == count_once_settled(old decider, tied, code)
    }
  }

  // Nor is any discount.
  claim before settle(by, settled) {
    discount_once_settled(by, settled) == discount_once_settled(old decider, tied)
  }

  // After a disk error, nobody knows yet whether the line counts.
  claim before settle(_, _) { Held.commit returned _ or Held.commit failed Refused(_) }
  claim if succeeds or fails Refused(_) { settle called }

  decider.commit(event) catch Refused(refused) {
    _ = settle(decider, tied)
    fail refused
  }

  _ = settle(decider, tied)
}

fn settle(decider: Held, take tied: Held) -> Outcome {
  proved require is_tied(tied.entry, decider.entry.id)

  // The tied basket keeps its items exactly when the deciding one doesn't have them.
  spec keeps_items = not has_items_of(decider.journal.basket, (old tied).entry)
  claim before Held.park(parked) {
    keeps_items and parked.entry == tied.entry and identical(parked.journal, tied.journal)
  }

  claim if keeps_items { Held.commit never called }
  claim before Held.file_away(_) { not keeps_items }
  claim before Held.finish_filing(_) { not keeps_items }
  claim before Held.discard(gone) { not keeps_items and gone.entry == tied.entry }
  claim if succeeds and keeps_items { Held.park returned _ }
  claim if succeeds and not keeps_items { Held.discard returned _ }
  claim never uses files except [
    Held.note_fingerprint,
    Held.park,
    Held.commit,
    Held.file_away,
    Held.finish_filing,
    Held.discard,
  ]

  // Once the tie is gone, a journal that lost its deciding line would lose or double the items.
  decider.note_fingerprint()

  decided = outcome(decider.journal.basket, tied.entry)
  match decided {
    :join_made if tied.journal.basket.ending is not none => tied.finish_filing()
    :join_made => {
      tied.commit(:joined_into(decider.entry.id))
      tied.file_away()
    }
    :join_undone | :split_made => tied.park()
    :split_undone => tied.discard()
  }

  decided
}

// Settles whatever a crash left tied to this basket, and returns a line about each.
pub fn settle_interrupted(store: Store, decider: Held) -> Text {
  claim before settle(by, _) { identical(by.journal, decider.journal) }
  claim if succeeds {
    any Store.entries(_) returned entries {
      every entry in entries {
        if is_tied(entry, decider.entry.id) {
          any settle(_, tied) returned _ { tied.entry == entry }
        }
      }
    }
  }

  id = decider.entry.id
  var report = ""
  listed = store.entries()
  for at, entry in listed {
    invariant every done in listed[..at] {
      if is_tied(done, id) {
        any settle(_, tied) returned _ { tied.entry == done }
      }
    }

    if entry.place != :joining(id) and entry.place != :splitting(id) { continue }
    decided = settle(decider, Held.take_over(store, entry))
    report.add("{entry.id} {decided.wording}\n")
  }

  report
}
