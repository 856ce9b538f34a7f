// Moves items between the basket in hand and another. That changes two files, so one line in the
// journal of the basket in hand decides for both:
//
// 1. The other basket gets a name that ties it to this one. No till can claim it under that name.
// 2. The line is committed. This is the moment at which the items move.
// 3. The other basket is settled: it goes where this journal says that it belongs.
//
// After a crash, recovery does step 3, which finishes the move or undoes it.
import ./basket { Basket, Event }
import ./held { Held }
import ./items { Code, Items }
import ./names { BasketId, Entry, TillName }
import ./refusal { Refused }
import ./store { Store }

// What's to become of a basket that's tied to another.
pub table Outcome | wording: Str {
  join_made       | "was joined in"
  join_undone     | "wasn't joined in, and is parked again"
  split_made      | "was split off, and is parked"
  split_undone    | "wasn't split off"
}

fn outcome(decider: Basket, tied: Entry) -> Outcome {
  match tied.place {
    :joining(_) => if decider.taken_in.has(tied.id) { :join_made } else { :join_undone }
    :splitting(_) => if decider.split_off.has(tied.id) { :split_made } else { :split_undone }
    :parked | :open(_) => panic("only a basket that's tied to another is settled")
  }
}

pub fn join(store: Store, edit target: Held, id: BasketId) {
  // The basket in hand gains exactly what the parked one had.
  claim if succeeds {
    any Held.lock_parked(_, locked) returned source {
      locked == id and every code: Code {
        target.items().count(code) == (old target).items().count(code) + source.items().count(code)
      }
    }
  }

  claim before decide(_, _, _) { Held.move_to returned _ }

  var source = Held.lock_parked(store, id)
  if target.journal.basket.taken_in.has(id) {
    fail Refused { reason: "{id} was joined into {target.entry.id}" }
  }

  source.move_to(:joining(target.entry.id))
  decide(edit target, :took_in(id, source.items()), source)
}

// Returns the id of the new basket, which is parked.
pub fn split(store: Store, till: TillName, edit source: Held, part: Items) -> BasketId {
  // The new basket has been given exactly what this one then loses.
  claim before decide(_, _, _) {
    any Held.commit(_, event) returned _ {
      event is :split_from(_, given) and identical(given, part)
    }
  }

  claim if succeeds {
    every code: Code {
      source.items().count(code) == (old source).items().count(code) - part.count(code)
    }
  }

  var target = Held.create(store, till, :splitting(source.entry.id))
  id = target.entry.id

  // An id comes round again only if its files and the till's serial number have all been deleted.
  if source.journal.basket.split_off.has(id) {
    target.discard()
    fail Refused { reason: "{id} was split off before; try again" }
  }

  target.commit(:split_from(source.entry.id, part))
  decide(edit source, :gave_up(id, part), target)
  id
}

fn decide(edit decider: Held, event: Event, take tied: Held) {
  decider.commit(event) catch Refused(refused) {
    _ = settle(decider, tied)
    fail refused
  }

  _ = settle(decider, tied)
}

fn settle(decider: Held, take tied: Held) -> Outcome {
  decided = outcome(decider.journal.basket, tied.entry)
  match decided {
    :join_made if tied.journal.basket.ending is not none => tied.finish_filing()
    :join_made => {
      tied.commit(:joined_into(decider.entry.id))
      tied.file_away()
    }
    :join_undone | :split_made => tied.park()
    :split_undone => tied.discard()
  }

  decided
}

// Settles whatever a crash left tied to this basket, and returns a line about each.
pub fn settle_interrupted(store: Store, decider: Held) -> Text {
  id = decider.entry.id
  var report = ""
  for entry in store.entries() {
    if entry.place != :joining(id) and entry.place != :splitting(id) { continue }
    decided = settle(decider, Held.take_over(store, entry))
    report.add("{entry.id} {decided.wording}\n")
  }

  report
}
