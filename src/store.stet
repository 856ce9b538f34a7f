// The shared folder.
//
//     prices.csv        the price list
//     baskets/          a journal for each basket, under a name that says who has it
//     finished/         the journals of baskets that have ended
//     sizes/3-17        the fingerprint of that basket's journal, which used to be just a size
//     tills/3.lock      locked while till 3 is running
//     tills/3.serial    the serial number of till 3's latest basket
import io
import ./basket { Ending }
import ./journal { Journal }
import ./names { BasketId, Entry, TillName }
import ./refusal { Refused }

pub type Store { pub readonly folder: Path }

// A mistyped folder is refused, or a till would work where no other can see its baskets.
pub fn Store.open(folder: Path) -> Store {
  store = Store { folder }
  if not io.exists(store.prices_path()) {
    fail Refused { reason: "{folder.display()} has no price list yet" }
  }

  store
}

// Makes the folder if it's new. `open` refuses it until it has a price list.
pub fn Store.set_up(folder: Path) -> Store {
  io.make_folders(folder)
  Store { folder }
}

pub fn Store.prices_path(self) -> Path { "{@folder}/prices.csv" }

// Returns a file that reserves the till's name until it's closed, or the process ends.
pub fn Store.sign_in(self, till: TillName) -> io.File {
  for name in ["baskets", "finished", "sizes", "tills"] { io.make_folders("{@folder}/{name}") }
  file = io.open_to_write("{@folder}/tills/{till}.lock", durable: false)
  file.lock(wait: 0s) catch io.Error { reason: :busy, .. } {
    fail Refused { reason: "till {till} is already running" }
  }

  file
}

// Only the till that has signed in may call this. The number is saved before it's used, so a crash
// can skip an id, but can't repeat one.
pub fn Store.next_id(self, till: TillName) -> BasketId {
  path: Path = "{@folder}/tills/{till}.serial"
  damaged = Refused { reason: "tills/{till}.serial is damaged" }
  var serial = read_number(path) else fail damaged

  // If the number was lost, or restored from a backup, an old receipt mustn't be overwritten.
  loop {
    serial = Size.of(serial + 1) else fail damaged
    id = names.basket_id(till, serial)
    if not @has_any_file_of(id) {
      io.save(path, "{serial}\n")
      return id
    }
  }
}

fn Store.has_any_file_of(self, id: BasketId) -> Bool {
  @find(id) is not none or io.exists(@finished_path(id)) or io.exists(@fingerprint_path(id))
}

// Returns 0 if the file is missing, and none if it doesn't hold a number.
fn read_number(path: Path) -> Size? {
  saved = io.read(path) catch io.Error { reason: :missing, .. } { return 0 }
  Size.of(try saved.trim().to_int())
}

pub fn Store.fingerprint_path(self, id: BasketId) -> Path { "{@folder}/sizes/{id}" }

// The size and checksum that a journal had when they were last noted. A journal only grows, so a
// file that doesn't begin that way isn't the basket's latest. Older versions noted no checksum.
pub type Fingerprint = missing | damaged | noted(size: Size, checksum: u32?)

pub fn Store.read_fingerprint(self, id: BasketId) -> Fingerprint {
  saved = io.read(@fingerprint_path(id)) catch io.Error { reason: :missing, .. } { return :missing }
  parse_fingerprint(saved) else :damaged
}

fn parse_fingerprint(saved: [u8]) -> Fingerprint? {
  (digits, rest) = saved.trim().cut(' ')
  size = try Size.of(try digits.to_int())
  hex = rest else return :noted(size, none)
  :noted(size, try u32.of(try hex.parse_digits(16)))
}

// That much of the journal has to be on the disk already. A store that an older version set up has
// no sizes/ until a till signs in.
pub fn Store.note_fingerprint(self, id: BasketId, saved: Journal) {
  line = "{saved.size} {saved.checksum().hex(8)}\n"
  io.save(@fingerprint_path(id), line) catch io.Error { reason: :missing, .. } {
    io.make_folders("{@folder}/sizes")
    io.save(@fingerprint_path(id), line)
  }
}

// It does no harm if a power cut brings it back.
pub fn Store.forget_fingerprint(self, id: BasketId) {
  io.remove(@fingerprint_path(id), durable: false)
}

pub fn Store.path_of(self, entry: Entry) -> Path { "{@folder}/baskets/{entry.file_name()}" }

pub fn Store.finished_path(self, id: BasketId) -> Path { "{@folder}/finished/{id}" }

pub fn Store.read_finished(self, id: BasketId) -> List<u8>? {
  io.read(@finished_path(id)) catch io.Error { reason: :missing, .. } { return none }
}

pub fn Store.find_finished(self, id: BasketId) -> Ending? {
  contents = try @read_finished(id)
  replayed = journal.replay_whole(contents, id) catch flaw { fail flaw.refusal(id) }
  replayed.basket.ending else fail Refused { reason: "the file of {id} has been cut short" }
}

// The baskets that aren't finished, sorted by id.
pub fn Store.entries(self) -> List<Entry> {
  file_names = io.list_names("{@folder}/baskets") catch io.Error { reason: :missing, .. } { [] }
  file_names.filter_map(name => names.parse_entry(name))
}

// A process that died just after a rename has left a name that a power cut could still undo.
pub fn Store.sync_entries(self) { io.sync("{@folder}/baskets") }

pub fn Store.find(self, id: BasketId) -> Entry? { @entries().first_where(entry => entry.id == id) }

// Says why a basket couldn't be claimed.
pub fn Store.explain_absence(self, id: BasketId) -> Refused {
  reason = match @find(id)?.place {
    some(:parked) => "{id} is in use; try again"
    some(:open(till)) => "{id} is open at till {till}"
    some(:joining(target)) =>
      "{id} is being joined into {target}; if that's stuck, recover {target}"
    some(:splitting(source)) =>
      "{id} is being split from {source}; if that's stuck, recover {source}"
    none => @explain_ending(id)
  }

  Refused { reason }
}

pub fn Store.explain_ending(self, id: BasketId) -> Text {
  match @find_finished(id) {
    some(:closed(_)) => "{id} is already closed"
    some(:joined_into(target)) => "{id} was joined into {target}"
    none => "there's no basket {id}"
  }
}

// Where a journal is written before it gets its name. Each writer has just one draft, so those that
// crashes leave don't pile up.
pub fn Store.draft_path(self, writer: Str) -> Path { "{@folder}/baskets/.draft.{writer}" }
