// Reads and makes baskets' files, for the tests of copies, restores and upgrades.
import crc
import server/scenarios { read_file, write_file }
import ./shop { baskets, refused, run_till, till }

pub const parked = "shop/baskets/1-1.parked"
pub const opened = "shop/baskets/1-1.open.1"

pub fn contents_of(path: Str) -> Text { read_file(path) else panic("the file is there") }

pub table Scan | line: Str | saved: Str {
  milk         | "5*10"    | `{"scanned":["10",5]}`
  salt         | "3*30"    | `{"scanned":["30",3]}`
}

// With so few kinds of scan, two files often have the same size, or one begins with the other.
pub type Scans = List<Scan> where it.size <= 3

// An old basket is one that was parked by a version from before files had labels.
pub data Cart { scans: Scans, is_old: Bool }

// Parks a till's first basket, and returns what its file holds.
pub fn Cart.park(self, name: Str) -> Text {
  path = "shop/baskets/{name}-1.parked"
  if @is_old {
    var contents = "", checksum: u32 = 0
    for scan in @scans {
      checksum = crc.crc32c(checksum, scan.saved)
      contents.add("{checksum.hex(8)} {scan.saved}\n")
    }

    write_file(path, contents)
    write_file("shop/sizes/{name}-1", "{contents.size}\n")
  } else {
    _ = till(name, "new, {@scans.map(scan => scan.line).join(", ")}")
  }

  contents_of(path)
}

// Tries every way to get at the goods in 1-1's file.
pub fn check_file_is_refused(path: Str) {
  before = contents_of(path)
  shown = baskets("show 1-1")
  reason = shown.stderr.trim().trim_prefix("baskets: ")
  expect shown == refused(reason) and reason.starts_with("the file of 1-1 ")
  expect baskets("list").stdout.lines()[0].ends_with(reason)
  if path == parked {
    expect run_till("3", "resume 1-1, new, join 1-1").stdout.count("refused: {reason}\n") == 2
  } else {
    expect baskets("recover 1-1") == refused(reason)
  }

  expect read_file(path) == before
}
