// The names of tills, of baskets and of their files. A file's name says who has the basket, so one
// rename hands it over.

pub type TillName = distinct Text where is_till_name(Str(it)), "must be up to 64 letters and digits"

// A till's name and a serial number, as in 3-17, so that tills needn't agree on the next one.
pub type BasketId = distinct Text where is_basket_id(Str(it)), "must be like 3-17"

pub type Place =
  | parked               // Any till may claim it.
  | open(TillName)       // That till has it, unless the till has died.
  | joining(BasketId)    // That basket's journal says whether it has been joined in.
  | splitting(BasketId)  // That basket's journal says whether it has been split off.

pub data Entry { id: BasketId, place: Place }

// These keep the longest file name, which has two ids in it, within Linux's 255 bytes.
const max_till_bytes = 64
const max_serial_digits = 19

fn is_till_name(text: Str) -> Bool {
  1 <= text.size <= max_till_bytes and text.bytes.all(b => b.is_letter() or b.is_digit())
}

fn is_basket_id(text: Str) -> Bool {
  (till, some(serial)) = text.cut('-') else return false
  is_till_name(till)
    and 1 <= serial.size <= max_serial_digits
    and serial.bytes.all(b => b.is_digit())
}

pub fn parse_till(text: Str) -> TillName? {
  if is_till_name(text) { TillName(text) } else { none }
}

pub fn parse_id(text: Str) -> BasketId? {
  if is_basket_id(text) { BasketId(text) } else { none }
}

pub fn basket_id(till: TillName, serial: Size) -> BasketId { BasketId("{till}-{serial}") }

pub fn Entry.file_name(self) -> Text {
  match @place {
    :parked => "{@id}.parked"
    :open(till) => "{@id}.open.{till}"
    :joining(target) => "{@id}.joining.{target}"
    :splitting(source) => "{@id}.splitting.{source}"
  }
}

// Returns none for a file that isn't a basket's, such as a draft.
pub fn parse_entry(file_name: Str) -> Entry? {
  (id, some(rest)) = file_name.cut('.') else return none
  place: Place = match rest.split('.').list() {
    ["parked"] => :parked
    ["open", till] => :open(try parse_till(till))
    ["joining", target] => :joining(try parse_id(target))
    ["splitting", source] => :splitting(try parse_id(source))
    else => return none
  }

  Entry { id: try parse_id(id), place }
}

test "a file's name reads back" {
  entry = Entry {
    id: "caixa3-17",
    place: each(Place.parked, Place.open("4"), Place.joining("4-1"), Place.splitting("4-1")),
  }

  expect parse_entry(entry.file_name()) == entry
}

test "other files aren't taken for baskets" {
  expect parse_entry(each("", "3-1", "3-1.parked.bak", "3-1.open.", "3.parked", ".draft.3-1"))
    is none
}
