// Copies one basket's file over another's, as `cp` would.
import sim
import server/scenarios { read_file, remove_file, run_command, write_file }
import ./basket_files { Cart, check_file_is_refused, contents_of, opened, parked }
import ./mishaps { is_confirmed, most_file_operations, stop }
import ./shop { ask, baskets, refused, till, till_after, with_shop }

with scenarios

test "a till stops when a file of the same size is copied over its own" {
  with_shop(() => {
    _ = till("2", "new, 3*30")
    process = till_after("1", "new, 5*10")
    salt = contents_of("shop/baskets/2-1.parked")
    write_file(opened, salt)

    confirmed = process.stdout()
    process.type_text(each("park\nresume 1-1\nclose\n", "close\n", "10\n", "total\n"))
    process.close_input()
    expect process.wait_for_exit(1s) == 3 and process.stdout() == confirmed
    expect read_file(opened) == salt
  })
}

test "a parked basket isn't listed with the goods of a file that was copied over it" {
  with_shop(() => {
    _ = till("2", "new, 3*30")
    _ = till("1", "new, 5*10")
    write_file(parked, contents_of("shop/baskets/2-1.parked"))
    expect baskets("list").stdout == """
      1-1  parked  the file of 1-1 belongs to another basket
      2-1  parked  1 product, R$ 6,45

      """
  })
}

type Whereabouts = parked | open | abandoned

test "no basket is sold with the goods of a file that was copied over its own" (
  own: Cart,
  other: Cart,
  whereabouts: Whereabouts,
  is_replaced: Bool,
) {
  with_shop(() => {
    copied = other.park("2")
    _ = own.park("1")
    process = till_after("1", "resume 1-1")
    match whereabouts {
      :parked => expect ask(process, "park") == "ok parked 1-1"
      :abandoned => stop(process)
      :open => {}
    }

    path = if whereabouts is :parked { parked } else { opened }
    if is_replaced { remove_file(path) }
    write_file(path, copied)
    if whereabouts is :open {
      expect not is_confirmed(process, "close") and process.exit_code() == 3
    }

    expect read_file(path) == copied
    check_file_is_refused(path)
    _ = till("2", "resume 2-1, close")
  })
}

test "nor is a dead till's basket that was never parked" (other: Cart) {
  with_shop(() => {
    copied = other.park("2")
    stop(till_after("1", "new, 5*10"))
    write_file(opened, copied)
    check_file_is_refused(opened)
  })
}

test "a file that's copied in the middle of a scan stops the till before the next one" {
  operation = each(1..=most_file_operations)
  with_shop(() => {
    copied = Cart { scans: [:salt], is_old: false }.park("2")
    process = till_after("1", "new, 5*10")
    (was_confirmed, some(_)) = sim.pause_at_file_operation(
      operation,
      1m,
      () => is_confirmed(process, "10"),
      _ => write_file(opened, copied),
    ) else return

    if was_confirmed { expect not is_confirmed(process, "10") }
    expect process.exit_code() == 3
    check_file_is_refused(opened)
  })
}

test "a close that's confirmed has its own receipt, at whatever moment a file is copied" {
  operation = each(1..=most_file_operations)
  with_shop(() => {
    copied = Cart { scans: [:salt], is_old: false }.park("2")
    process = till_after("1", "new, 5*10")
    (was_confirmed, _) = sim.pause_at_file_operation(
      operation,
      1m,
      () => is_confirmed(process, "close"),
      _ => write_file(opened, copied),
    )

    if was_confirmed {
      expect baskets("show 1-1").stdout.ends_with("TOTAL R$ 27,45\n")
    } else {
      expect process.exit_code() == 3
      check_file_is_refused(opened)
    }
  })
}

test "the file of another store's basket is refused, though it has the same id" {
  with_shop(() => {
    expect run_command("--store branch prices list.csv").exit_code == 0
    expect run_command("--store branch till 1", input: "new\n3*30\n").exit_code == 0
    process = till_after("1", "new, 5*10")
    path = each(parked, opened)
    if path == parked { expect ask(process, "park") == "ok parked 1-1" }
    write_file(path, contents_of("branch/baskets/1-1.parked"))
    if path == opened {
      expect not is_confirmed(process, "park") and process.exit_code() == 3
    }

    check_file_is_refused(path)
  })
}

test "a receipt that's copied over another isn't shown as that one" {
  with_shop(() => {
    _ = till("1", "new, 5*10, close, new, 3*30, close")
    write_file("shop/finished/1-1", contents_of("shop/finished/1-2"))
    expect baskets("show 1-1") == refused("the file of 1-1 belongs to another basket")
  })
}
