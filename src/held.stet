// A basket that this process owns. Owning one is holding the flock on its file, which the kernel
// releases when the process dies. Only the owner adds to a basket's file, renames it or replaces
// it.
import file_details
import io
import ./basket { Event }
import ./items { Code, Items }
import ./journal { Journal, Mark }
import ./names { BasketId, Entry, Place, TillName }
import ./prices { Price }
import ./refusal { Refused }
import ./store { Store }
import ./traces { Traces }

// Long enough for a process that's only looking at a basket, or has just parked it, to let go.
const lock_wait = 1s

pub unique type Held {
  store: Store,
  pub readonly entry: Entry,
  pub readonly journal: Journal,
  file: io.File,
  is_taken_over: Bool = false,
}

// Makes an empty basket, with one of the till's ids.
pub fn Held.create(store: Store, till: TillName, place: Place) -> Held {
  claim before io.rename_new(_, _, _) { io.File.lock returned _ }

  entry = Entry { id: store.next_id(till), place }
  draft = store.draft_path(Str(till))
  var started = Journal.new(entry.id)
  file = write_locked(draft, started.add_label(), replacing: none)

  // Otherwise a file with no label could pass for this one.
  store.note_fingerprint(entry.id, started)
  io.rename_new(draft, store.path_of(entry))
  Held { store, entry, journal: started, file }
}

pub fn Held.resume(store: Store, id: BasketId, till: TillName) -> Held {
  // It's the basket that passed the checks, as it was read.
  claim before Held.move_to(_, _) { Held.lock_parked returned _ }
  claim if succeeds {
    any Held.lock_parked(_, locked) returned parked {
      locked == id and identical(result.journal.basket, parked.journal.basket)
    }
  }

  var held = Held.lock_parked(store, id)
  held.move_to(:open(till))

  // This waits until the file is open, since a parked one mustn't have a torn line.
  if held.journal.label is none {
    line = held.journal.add_label()
    held.save_line(line)
    held.note_fingerprint()
  }

  held
}

// Takes a basket whose owner has died, without any line that the crash tore.
pub fn Held.take_over(store: Store, entry: Entry) -> Held {
  claim if succeeds { result.entry == entry }
  claim before io.rename(_, _, _) {
    is_locked_at(store.path_of(entry)) and write_locked returned _ and io.File.close never called
  }

  // The basket is all that the file adds up to, and its new copy has every line of that.
  claim if succeeds {
    any io.File.read_all(_, _) returned contents {
      any journal.replay(input, owner) returned replayed {
        input == contents and owner == entry.id and identical(result.journal, replayed)
      }
    }
  }

  claim before write_locked(_, copied, _) {
    any journal.replay(input, _) returned replayed {
      replayed.size <= input.size and copied == input[..replayed.size]
    }
  }

  path = store.path_of(entry)
  abandoned = lock_named(path) else fail store.explain_absence(entry.id)
  contents = abandoned.read_all()
  replayed = journal.replay(contents, entry.id) catch flaw { fail flaw.refusal(entry.id) }
  check_is_latest(store, entry, contents, replayed)

  // After a failed sync, a line can be read that will never reach the disk. Only a new copy makes
  // it safe to act on.
  draft = store.draft_path(Str(entry.id))
  file = write_locked(draft, contents[..replayed.size], replacing: path)
  io.rename(draft, path)
  abandoned.close()  // Its lock had to last until the copy had its name.
  Held { store, entry, journal: replayed, file, is_taken_over: true }
}

pub fn Held.lock_parked(store: Store, id: BasketId) -> Held {
  claim if succeeds { is_locked_at(store.path_of(result.entry)) }

  // The basket is all that the file adds up to.
  claim if succeeds {
    any io.File.read_all(_, _) returned contents {
      any journal.replay_whole(input, owner) returned replayed {
        input == contents and owner == id and identical(result.journal, replayed)
      }
    }
  }

  // No till is given a basket that the store has finished.
  claim if succeeds {
    result.journal.basket.ending is none
      and any Store.read_finished(_, asked) returned filed { asked == id and filed is none }
  }

  entry = Entry { id, place: :parked }
  file = lock_named(store.path_of(entry)) else fail store.explain_absence(id)
  contents = file.read_all()
  replayed = journal.replay_whole(contents, id) catch flaw { fail flaw.refusal(id) }
  check_is_latest(store, entry, contents, replayed)

  // This happens only if someone has moved a finished basket's file back.
  if replayed.basket.ending is not none { fail Refused { reason: "{id} is finished" } }
  Held { store, entry, journal: replayed, file }
}

// A second file leaves baskets/ only after it has reached finished/, so in this order it's seen in
// one of them.
fn check_is_latest(store: Store, entry: Entry, contents: [u8], replayed: Journal) {
  traces.check_one_file(store.entries(), entry)
  Traces.read(store, entry).check(store, contents, replayed)
}

spec fn is_locked_at(path: Path) -> Bool {
  any lock_named(named) returned some(_) { named == path }
}

// Locks the file that has this name. Returns none if it's missing, or if someone else has it.
fn lock_named(path: Path) -> io.File? {
  claim if succeeds and result is not none { io.File.lock returned _ }
  claim before io.File.lock(_, _, is_shared) { not is_shared }
  claim before io.stat(_) { io.File.lock returned _ }

  // A lock on a file that has lost this name would keep nobody out.
  claim if succeeds and result is not none {
    any io.stat(asked) returned some(named) {
      any io.File.stat(_) returned opened { asked == path and named.is_same_file(opened) }
    }
  }

  file = io.open_to_write(path, create: false) catch io.Error { reason: :missing, .. } {
    return none
  }

  file.lock(wait: lock_wait) catch io.Error { reason: :busy, .. } { return none }

  // Its last owner may have renamed or replaced it since it was opened.
  named = try io.stat(path)
  if named.is_same_file(file.stat()) { file } else { none }
}

// A file is locked before it gets a basket's name, or a supervisor could take it for abandoned.
fn write_locked(draft: Path, contents: [u8], replacing: Path?) -> io.File {
  claim before io.File.lock(_, _, is_shared) { not is_shared }
  claim before io.File.sync(_) {
    any io.File.add(_, added) returned _ { added == contents }
  }

  claim if succeeds { io.File.lock returned _ and io.File.sync returned _ }

  io.remove(draft, durable: false)
  file = io.create_new(draft, replacing)
  file.lock(wait: 0s)
  file.add(contents)
  file.sync()
  file
}

// Fails if the basket's name no longer leads to the file as this process left it. A lock doesn't
// stop a person from copying another file over it.
pub fn Held.check_is_in_place(self) {
  if @is_in_place() { return }
  @note_fingerprint()  // Otherwise recovery would take an old copy for the latest.
  fail io.error(@store.path_of(@entry), :changed)
}

// It looks at just two lines, so that scans don't slow down as a basket grows. The last line's
// checksum covers all the others, but that line may have been added just after a copy.
fn Held.is_in_place(self) -> Bool {
  io.stat(@store.path_of(@entry)) is some(named)
    and named.is_same_file(@file.stat())
    and named.size == @journal.size
    and @still_has(@journal.label)
    and @still_has(@journal.last_line)
}

fn Held.still_has(self, line: Mark?) -> Bool {
  mark = line else return true
  checksum = mark.checksum.hex(8)
  @file.read_exact(mark.at, checksum.size) == checksum.bytes
}

pub fn Held.items(self) -> read Items { @journal.basket.items }

pub fn Held.discount(self) -> Price { @journal.basket.discount }

// Once this returns, the event survives a kill or a power cut, and may be confirmed. After an
// `io.Error`, the file may or may not have it, and the basket has to be left for recovery.
pub fn Held.commit(edit self, event: Event) {
  claim if succeeds { io.File.add returned _ and io.File.sync returned _ }
  claim before io.File.sync(_) { io.File.add returned _ }
  claim io.File.add.calls.size <= 1
  claim before io.File.add(_, added) {
    any Journal.record(_, recorded) returned line {
      identical(recorded, event) and added == line.bytes
    }
  }

  claim if fails Refused(_) { io.File.add never called }
  claim @entry == old @entry
  claim if succeeds {
    @discount().units == event.discount_after((old self).discount())
  }

  claim if succeeds {
    every code: Code {
      @items().count(code)
        == (old self).items().count(code) + event.change((old self).items(), code)
    }
  }

  line = @journal.record(event) catch problem { fail problem.refusal() }
  @save_line(line)
}

fn Held.save_line(self, line: Str) {
  {
    @file.add(line)
    @file.sync()
  } catch error {
    // The handle only knows the name that the file was opened under.
    fail io.error(@store.path_of(@entry), error.reason)
  }
}

pub fn Held.park(take self) {
  claim if succeeds {
    any io.rename_new(from, to, _) returned _ {
      from == @store.path_of(@entry)
        and to == @store.path_of(Entry { id: @entry.id, place: :parked })
    }
  }

  claim never uses files except [Held.note_fingerprint, io.rename_new]

  @note_fingerprint()
  @move_to(:parked)
}

// From now on, a file that lacks any of the journal's lines so far is refused.
pub fn Held.note_fingerprint(self) {
  @store.note_fingerprint(@entry.id, @journal)
  @share_with_tills(@store.fingerprint_path(@entry.id))
}

// A supervisor may be root, or have another umask. So a file that recovery has saved for a basket
// gets the owner, the group and the mode of the basket's own.
fn Held.share_with_tills(self, path: Path) {
  if not @is_taken_over { return }
  saved = io.open_to_write(path, create: false)

  // It's false for a supervisor outside the tills' group, which is no reason to stop halfway.
  _ = file_details.copy_permissions(@file, saved)
  saved.sync()
}

// Files away a basket that has ended. It's a copy and a removal, since a rename between folders can
// lose the file in a power cut on some disks. It fails if the basket has been filed before.
pub fn Held.file_away(take self) {
  require @journal.basket.ending is not none
  claim before io.remove(_, _) { io.save_new returned _ }
  claim if succeeds {
    any io.save_new(path, saved, _) returned _ {
      path == @store.finished_path(@entry.id)
        and any io.File.read_all(_, _) returned contents { saved == contents }
    }
  }

  claim never uses files except [files.read, io.save_new, Held.share_with_tills, Held.discard]

  contents = @file.read_all()

  // A file that was copied over this one during the request mustn't become its receipt.
  if not @is_in_place() { fail io.error(@store.path_of(@entry), :changed) }
  io.save_new(@store.finished_path(@entry.id), contents)
  @share_with_tills(@store.finished_path(@entry.id))
  @discard()
}

// Files away a basket that had ended before a crash. If its copy was made, that may not have
// reached the disk, so the same bytes are saved again.
pub fn Held.finish_filing(take self) {
  require @journal.basket.ending is not none
  claim before io.remove(_, _) { io.save returned _ or io.save_new returned _ }

  // A finished file is only ever replaced by the bytes that were just read from it.
  claim before io.save(path, saved, _) {
    last io.read(from, _) returned filed and from == path and filed == saved
  }

  claim never uses files except [
    files.read,
    io.save,
    io.save_new,
    Held.share_with_tills,
    Held.discard,
  ]

  path = @store.finished_path(@entry.id)
  contents = @file.read_all()
  if @store.read_finished(@entry.id) == contents {
    io.save(path, contents)
  } else {
    io.save_new(path, contents)
  }

  @share_with_tills(path)
  @discard()
}

pub fn Held.discard(take self) {
  claim if succeeds {
    any io.remove(path, _) returned _ { path == @store.path_of(@entry) }
  }

  @store.forget_fingerprint(@entry.id)
  io.remove(@store.path_of(@entry))
}

pub fn Held.move_to(edit self, place: Place) {
  moved = Entry { id: @entry.id, place }
  io.rename_new(@store.path_of(@entry), @store.path_of(moved))
  @entry = moved
}
