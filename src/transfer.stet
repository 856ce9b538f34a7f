// Moves items between the basket in hand and another. That changes two files, so one line in the
// journal of the basket in hand decides for both:
//
// 1. The other basket gets a name that ties it to this one. No till can claim it under that name.
// 2. The line is committed. This is the moment at which the items move.
// 3. The other basket is settled: it goes where this journal says that it belongs.
//
// After a crash, recovery does step 3, which finishes the move or undoes it.
import ./basket { Basket }
import ./held { Held }
import ./names { BasketId, Entry }
import ./refusal { Refused }
import ./store { Store }

// What's to become of a basket that's tied to another.
pub table Outcome | wording: Str {
  join_made       | "was joined in"
  join_undone     | "wasn't joined in, and is parked again"
}

pub fn outcome(decider: Basket, tied: Entry) -> Outcome {
  if decider.taken_in.has(tied.id) { :join_made } else { :join_undone }
}

pub fn join(store: Store, edit target: Held, id: BasketId) {
  var source = Held.lock_parked(store, id)
  source.move_to(:joining(target.entry.id))
  target.commit(:took_in(id, source.items())) catch Refused(refused) {
    _ = settle(target, source)
    fail refused
  }

  _ = settle(target, source)
}

fn settle(decider: Held, take tied: Held) -> Outcome {
  decided = outcome(decider.journal.basket, tied.entry)
  match decided {
    :join_made => {
      if tied.journal.basket.ending is none { tied.commit(:joined_into(decider.entry.id)) }
      tied.file_away()
    }
    :join_undone => tied.park()
  }

  decided
}

// Settles whatever a crash left tied to this basket, and returns a line about each.
pub fn settle_interrupted(store: Store, decider: Held) -> Text {
  var report = ""
  for entry in store.entries() {
    if entry.place != :joining(decider.entry.id) { continue }
    decided = settle(decider, Held.take_over(store, entry))
    report.add("{entry.id} {decided.wording}\n")
  }

  report
}
