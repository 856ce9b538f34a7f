// Copies one basket's file over another's, as `cp` would.
import crc
import sim
import server/scenarios { power_loss, read_file, remove_file, run_command, write_file }
import ./mishaps { is_confirmed, most_file_operations, recover_all, stop }
import ./shop { ask, baskets, idle_till, refused, run_till, till, till_after, with_shop }

with scenarios

const parked = "shop/baskets/1-1.parked"
const opened = "shop/baskets/1-1.open.1"

fn contents_of(path: Str) -> Text { read_file(path) else panic("the file is there") }

test "a till stops when a file of the same size is copied over its own" {
  with_shop(() => {
    _ = till("2", "new, 3*30")
    process = till_after("1", "new, 5*10")
    salt = contents_of("shop/baskets/2-1.parked")
    write_file(opened, salt)

    confirmed = process.stdout()
    process.type_text(each("park\nresume 1-1\nclose\n", "close\n", "10\n", "total\n"))
    process.close_input()
    expect process.wait_for_exit(1s) == 3 and process.stdout() == confirmed
    expect read_file(opened) == salt
  })
}

test "a parked basket isn't listed with the goods of a file that was copied over it" {
  with_shop(() => {
    _ = till("2", "new, 3*30")
    _ = till("1", "new, 5*10")
    write_file(parked, contents_of("shop/baskets/2-1.parked"))
    expect baskets("list").stdout == """
      1-1  parked  the file of 1-1 belongs to another basket
      2-1  parked  1 product, R$ 6,45

      """
  })
}

table Scan | line: Str | saved: Str {
  milk     | "5*10"    | `{"scanned":["10",5]}`
  salt     | "3*30"    | `{"scanned":["30",3]}`
}

// With so few kinds of scan, two files often have the same size, or one begins with the other.
type Scans = List<Scan> where it.size <= 3

// An old basket is one that was parked by a version from before files had labels.
data Cart { scans: Scans, is_old: Bool }

// Parks a till's first basket, and returns what its file holds.
fn Cart.park(self, name: Str) -> Text {
  path = "shop/baskets/{name}-1.parked"
  if @is_old {
    var contents = "", checksum: u32 = 0
    for scan in @scans {
      checksum = crc.crc32c(checksum, scan.saved)
      contents.add("{checksum.hex(8)} {scan.saved}\n")
    }

    write_file(path, contents)
    write_file("shop/sizes/{name}-1", "{contents.size}\n")
  } else {
    _ = till(name, "new, {@scans.map(scan => scan.line).join(", ")}")
  }

  contents_of(path)
}

// Tries every way to get at the goods in 1-1's file.
fn check_is_refused(path: Str) {
  before = contents_of(path)
  shown = baskets("show 1-1")
  reason = shown.stderr.trim().trim_prefix("baskets: ")
  expect shown == refused(reason) and reason.starts_with("the file of 1-1 ")
  expect baskets("list").stdout.lines()[0].ends_with(reason)
  if path == parked {
    expect run_till("3", "resume 1-1, new, join 1-1").stdout.count("refused: {reason}\n") == 2
  } else {
    expect baskets("recover 1-1") == refused(reason)
  }

  expect read_file(path) == before
}

type Whereabouts = parked | open | abandoned

test "no basket is sold with the goods of a file that was copied over its own" (
  own: Cart,
  other: Cart,
  whereabouts: Whereabouts,
  is_replaced: Bool,
) {
  with_shop(() => {
    copied = other.park("2")
    _ = own.park("1")
    process = till_after("1", "resume 1-1")
    match whereabouts {
      :parked => expect ask(process, "park") == "ok parked 1-1"
      :abandoned => stop(process)
      :open => {}
    }

    path = if whereabouts is :parked { parked } else { opened }
    if is_replaced { remove_file(path) }
    write_file(path, copied)
    if whereabouts is :open {
      expect not is_confirmed(process, "close") and process.exit_code() == 3
    }

    expect read_file(path) == copied
    check_is_refused(path)
    _ = till("2", "resume 2-1, close")
  })
}

test "nor is a dead till's basket that was never parked" (other: Cart) {
  with_shop(() => {
    copied = other.park("2")
    stop(till_after("1", "new, 5*10"))
    write_file(opened, copied)
    check_is_refused(opened)
  })
}

test "nor is an old basket that's still parked, if anything tells the files apart" (
  scans: Scans,
  other: Cart,
) {
  // All that the old version kept about a file was its size.
  if other.is_old and other.scans.size == scans.size { return }
  with_shop(() => {
    _ = Cart { scans, is_old: true }.park("1")
    write_file(parked, other.park("2"))
    check_is_refused(parked)
  })
}

test "a file that's copied in the middle of a scan stops the till before the next one" {
  operation = each(1..=most_file_operations)
  with_shop(() => {
    copied = Cart { scans: [:salt], is_old: false }.park("2")
    process = till_after("1", "new, 5*10")
    (was_confirmed, some(_)) = sim.pause_at_file_operation(
      operation,
      1m,
      () => is_confirmed(process, "10"),
      _ => write_file(opened, copied),
    ) else return

    if was_confirmed { expect not is_confirmed(process, "10") }
    expect process.exit_code() == 3
    check_is_refused(opened)
  })
}

test "a close that's confirmed has its own receipt, at whatever moment a file is copied" {
  operation = each(1..=most_file_operations)
  with_shop(() => {
    copied = Cart { scans: [:salt], is_old: false }.park("2")
    process = till_after("1", "new, 5*10")
    (was_confirmed, _) = sim.pause_at_file_operation(
      operation,
      1m,
      () => is_confirmed(process, "close"),
      _ => write_file(opened, copied),
    )

    if was_confirmed {
      expect baskets("show 1-1").stdout.ends_with("TOTAL R$ 27,45\n")
    } else {
      expect process.exit_code() == 3
      check_is_refused(opened)
    }
  })
}

test "the file of another store's basket is refused, though it has the same id" {
  with_shop(() => {
    expect run_command("--store branch prices list.csv").exit_code == 0
    expect run_command("--store branch till 1", input: "new\n3*30\n").exit_code == 0
    process = till_after("1", "new, 5*10")
    path = each(parked, opened)
    if path == parked { expect ask(process, "park") == "ok parked 1-1" }
    write_file(path, contents_of("branch/baskets/1-1.parked"))
    if path == opened {
      expect not is_confirmed(process, "park") and process.exit_code() == 3
    }

    check_is_refused(path)
  })
}

test "a receipt that's copied over another isn't shown as that one" {
  with_shop(() => {
    _ = till("1", "new, 5*10, close, new, 3*30, close")
    write_file("shop/finished/1-1", contents_of("shop/finished/1-2"))
    expect baskets("show 1-1") == refused("the file of 1-1 belongs to another basket")
  })
}

test "old baskets are resumed, joined and closed, with or without their sizes" {
  with_shop(() => {
    _ = Cart { scans: [:milk], is_old: true }.park("1")
    _ = Cart { scans: [:salt], is_old: true }.park("2")
    if each(false, true) {
      for id in ["1-1", "2-1"] { remove_file("shop/sizes/{id}") }
    }

    _ = till("3", "resume 1-1, park, resume 1-1, join 2-1, close 33,90")
    expect baskets("show 1-1").stdout.ends_with("TOTAL R$ 33,90\n")
    expect baskets("show 2-1").stdout == "2-1 was joined into 1-1\n"
  })
}

test "whatever fails while an old basket gets its label, it keeps its goods" {
  with_shop(() => {
    _ = Cart { scans: [:milk], is_old: true }.park("1")
    process = idle_till("1")
    _ = simulate(() => is_confirmed(process, "resume 1-1"))
    stop(process)
    if each(false, true) { power_loss() }
    recover_all()
    _ = till("2", "resume 1-1, close 27,45")
  })
}

test "a label isn't a change to the basket" {
  with_shop(() => {
    _ = Cart { scans: [:milk], is_old: true }.park("1")
    (line, id, change) = each(("resume 1-1", "1-1", "scanned 5*10"), ("new", "1-2", "none"))
    stop(till_after("1", line))
    expect baskets("recover {id}").stdout.ends_with("last change: {change}\n")
  })
}

test "an old receipt is still shown" {
  with_shop(() => {
    lines = [
      `c6ced7dd {"scanned":["30",1]}`,
      `cd379a18 {"took_in":["1-1",{"counts":{"30":1}}]}`,
      `70889325 {"closed":{"lines":[{"code":"30","name":"Sal","quantity":2,"unit_price":2.15,`
        + `"is_case_price":false,"amount":4.30}],"total":4.30}}`,
    ]
    write_file("shop/finished/1-2", "{lines.join("\n")}\n")
    expect baskets("show 1-2").stdout == "1-2 is closed\n30  Sal  2 x  2,15  4,30\nTOTAL R$ 4,30\n"
  })
}
