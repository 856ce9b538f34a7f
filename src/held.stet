// A basket that this process owns. Owning one is holding the flock on its file, which the kernel
// releases when the process dies. Only the owner adds to a basket's file, renames it or replaces
// it.
import io
import ./basket { Event }
import ./items { Items }
import ./journal { Journal }
import ./names { BasketId, Entry, Place, TillName }
import ./refusal { Refused }
import ./store { Store }

pub unique type Held {
  store: Store,
  pub readonly entry: Entry,
  pub readonly journal: Journal,
  file: io.File,
}

pub fn Held.open_new(store: Store, till: TillName) -> Held {
  entry = Entry { id: store.next_id(till), place: :open(till) }
  draft = store.draft_path(Str(till))
  file = write_locked(draft, [])
  io.rename_new(draft, store.path_of(entry))
  Held { store, entry, journal: Journal.new(), file }
}

// A file is locked before it gets a basket's name, or a supervisor could take it for abandoned.
fn write_locked(draft: Path, contents: [u8]) -> io.File {
  io.remove(draft, durable: false)
  file = io.create_new(draft, replacing: none)
  file.lock(wait: 0s)
  file.add(contents)
  file.sync()
  file
}

pub fn Held.items(self) -> read Items { @journal.basket.items }

// Once this returns, the event survives a kill or a power cut, and may be confirmed. After an
// `io.Error`, the file may or may not have it, and the basket has to be left for recovery.
pub fn Held.commit(edit self, event: Event) {
  claim if succeeds { io.File.add returned _ and io.File.sync returned _ }
  claim before io.File.sync(_) { io.File.add returned _ }
  claim if fails Refused(_) { io.File.add never called }

  line = @journal.record(event) catch refusal { fail Refused { reason: refusal.message() } }
  @file.add(line)
  @file.sync()
}

pub fn Held.park(take self) { @move_to(:parked) }

fn Held.move_to(edit self, place: Place) {
  moved = Entry { id: @entry.id, place }
  io.rename_new(@store.path_of(@entry), @store.path_of(moved))
  @entry = moved
}
