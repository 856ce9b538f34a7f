// What the rest of the folder knows about a basket. A file that has lost whole lines from its end,
// or an old copy from a backup, has good checksums, so only this can tell that it's out of date.
// The same goes for another basket's file that has no label.
import ./journal { Journal }
import ./names { Entry }
import ./refusal { Refused }
import ./store { Fingerprint, Store }

pub type Traces { entry: Entry, pub readonly finished: List<u8>?, fingerprint: Fingerprint }

// Unless the basket is locked, read these before its file, which may move on meanwhile.
pub fn Traces.read(store: Store, entry: Entry) -> Traces {
  Traces {
    entry,
    finished: store.read_finished(entry.id),
    fingerprint: store.read_fingerprint(entry.id),
  }
}

// A basket that's being filed away is in both folders for a moment, with the same contents. A
// parked one never is.
pub fn Traces.has_finished_since(self, contents: [u8]) -> Bool {
  @finished is some(filed) and (filed != contents or @entry.place is :parked)
}

// Refuses a file that isn't the basket's latest. `replayed` is what its contents add up to.
pub fn Traces.check(self, store: Store, contents: [u8], replayed: Journal) {
  if @has_finished_since(contents[..replayed.size]) {
    ending = store.explain_ending(@entry.id)
    fail Refused { reason: "{ending}, and baskets/{@entry.file_name()} is an old copy" }
  }

  if @fingerprint is :damaged { fail Refused { reason: "sizes/{@entry.id} is damaged" } }
  :noted(size, checksum) = @fingerprint else return
  if replayed.size < size {
    fail Refused { reason: "the file of {@entry.id} is shorter than it once was" }
  }

  if checksum is some(noted) and not journal.last_line_has_checksum(contents[..size], noted) {
    fail journal.Flaw.foreign.refusal(@entry.id)
  }

  // With no label to vouch for it, a parked file has to be just as it was parked.
  if replayed.label is none and @entry.place is :parked and replayed.size > size {
    fail Refused { reason: "the file of {@entry.id} is longer than when it was parked" }
  }
}

// Refuses a basket that has two files among these. Each has its own lock, so two tills could sell
// it.
pub fn check_one_file(entries: [Entry], entry: Entry) {
  if entries.filter(other => other.id == entry.id) is [first, second, ..] {
    files = "{first.file_name()} and {second.file_name()}"
    fail Refused { reason: "{entry.id} has two files, {files}; remove the old copy" }
  }
}
