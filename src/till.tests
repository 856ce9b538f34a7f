import sim
import tasks
import unix
import server/scenarios { CommandResult, read_file, remove_file, run_command, write_file }
import ./mishaps { most_file_operations }
import ./shop {
  ask, baskets, idle_till, milk_and_salt, put_in_force, refused, run_till, start_till, till,
  with_prices, with_shop,
}

with scenarios

test "the price drops when a scan completes a case, and rises again after a void" {
  with_shop(() => {
    expect run_till("1", "new, 11*10, 30, , 10, total, void 10, total").stdout == """
      ok started 1-1
      ok 11 x Leite 1 L: 11 in the basket at 5,49
      ok 1 x Sal 1 kg: 1 in the basket at 2,15
      ok 1 x Leite 1 L: 12 in the basket at 4,99
      10  Leite 1 L  12 x  4,99  59,88  case price
      30  Sal 1 kg    1 x  2,15   2,15
      TOTAL R$ 62,03
      ok basket 1-1 is still open
      ok voided 1 of 10: 11 in the basket
      10  Leite 1 L  11 x  5,49  60,39
      30  Sal 1 kg    1 x  2,15   2,15
      TOTAL R$ 62,54
      ok basket 1-1 is still open
      ok parked 1-1

      """
  })
}

test "a till carries on after a refusal, and then exits with 1" {
  with_shop(() => {
    stdout = """
      refused: there's no basket at this till
      ok started 1-1
      refused: park or close 1-1 first
      refused: 99 isn't on the price list
      refused: the basket has only 0 of 10
      refused: that isn't a command; type help
      ok parked 1-1
      refused: there's no basket at this till

      """
    expect run_till("1", "10, new, new, 99, void 10, pay, park, park")
      == CommandResult { exit_code: 1, stdout }
  })
}

test "too many to count stops a scan, and too many to add up stops only the total" {
  with_prices(milk_and_salt, () => {
    most = Int.max_value()
    stdout = """
      ok started 3-1
      refused: that's too many of 110 to count
      ok {most} x Sal: {most} in the basket at 2,15
      refused: that's too many of 30 to count
      refused: there are too many of 30 to add up
      ok voided {most} of 30: 0 in the basket
      TOTAL R$ 0,00
      ok closed 3-1

      """
    expect run_till("3", "new, {most}*110, {most}*30, 30, total, void {most}*30, close")
      == CommandResult { exit_code: 1, stdout }
  })
}

test "a running till follows the price list" {
  with_shop(() => {
    process = start_till("1")
    expect ask(process, "new") == "ok started 1-1"
    expect ask(process, "30") == "ok 1 x Sal 1 kg: 1 in the basket at 2,15"

    expect put_in_force("code;name;from;price\n10;Leite 1 L;1;6\n").exit_code == 0
    expect ask(process, "10") == "ok 1 x Leite 1 L: 1 in the basket at 6,00"
    expect ask(process, "total") == "refused: 30 isn't on the price list"
    expect ask(process, "void 30") == "ok voided 1 of 30: 0 in the basket"
    expect ask(process, "total") == "ok basket 1-1 is still open"
  })
}

test "a till needs a store, and a name of its own" {
  with_shop(() => {
    expect run_command("--store shoop till 1") == refused("shoop has no price list yet")
    expect baskets("till ../1").exit_code == 2
    _running = idle_till("1")
    expect run_till("1", "new") == refused("till 1 is already running")
  })
}

test "a basket goes from one till to another only by being parked" {
  with_shop(() => {
    (first, second) = (start_till("1"), start_till("2"))
    expect ask(first, "new") == "ok started 1-1"
    expect ask(first, "6*10") == "ok 6 x Leite 1 L: 6 in the basket at 5,49"
    expect ask(second, "resume 1-1") == "refused: 1-1 is open at till 1"
    expect ask(second, "resume 1-2") == "refused: there's no basket 1-2"

    expect ask(first, "park") == "ok parked 1-1"
    expect ask(second, "resume 1-1") == "ok resumed 1-1: 1 product, R$ 32,94"
    expect ask(second, "6*10") == "ok 6 x Leite 1 L: 12 in the basket at 4,99"
    expect ask(first, "resume 1-1") == "refused: 1-1 is open at till 2"
  })
}

test "of three tills that claim a basket at once, exactly one gets it" {
  with_shop(() => {
    _ = till("1", "new, 10")
    tills = ["1", "2", "3"].map(name => start_till(name))
    replies = simulate(only: [], () => tasks.map(tills, process => ask(process, "resume 1-1")))
    expect replies.count(reply => reply == "ok resumed 1-1: 1 product, R$ 5,49") == 1
    expect replies.count(reply => reply.starts_with("refused: 1-1 is ")) == 2
  })
}

test "a damaged basket is refused, and left as it is" {
  with_shop(() => {
    _ = till("1", "new, 12*10, 20")
    damaged = (read_file("shop/baskets/1-1.parked") else "").replace(",12]", ",13]")
    write_file("shop/baskets/1-1.parked", damaged)
    expect run_till("2", "resume 1-1").stdout == "refused: the file of 1-1 is damaged at line 2\n"
    expect read_file("shop/baskets/1-1.parked") == damaged
  })
}

test "a basket is closed once, with a receipt" {
  with_shop(() => {
    expect till("1", "new, 6*20, close")[2..]
      == ["20  Arroz 5 kg  6 x  26,00  156,00  case price", "TOTAL R$ 156,00", "ok closed 1-1"]
    expect run_till("2", "resume 1-1, close").stdout
      == "refused: 1-1 is already closed\nrefused: there's no basket at this till\n"
  })
}

test "a price that changes during payment stops a close for the amount paid" {
  with_shop(() => {
    _ = till("1", "new, 30")
    process = start_till("1")
    expect ask(process, "resume 1-1") == "ok resumed 1-1: 1 product, R$ 2,15"
    write_file("shop/prices.csv", "code;name;from;price\n30;Sal 1 kg;1;2,25\n")
    expect ask(process, "close 2,15") == "refused: the total is R$ 2,25"
    expect ask(process, "close 2,25") == "ok closed 1-1"
  })
}

test "a till that has lost its serial number doesn't reuse an id" {
  with_shop(() => {
    _ = till("1", "new, close, new, park")
    remove_file("shop/tills/1.serial")
    expect till("1", "new")[0] == "ok started 1-3"
  })
}

test "a till that's asked to stop parks its basket" {
  with_shop(() => {
    process = start_till("1")
    expect ask(process, "new") == "ok started 1-1"
    process.signal(each(unix.SignalKind.term, unix.SignalKind.int, unix.SignalKind.hup))
    expect process.wait_for_exit(1s) == 0
    expect process.stdout() == "ok started 1-1\nok parked 1-1\n"
  })
}

test "a till that can't confirm a scan stops, and leaves its basket for recovery" {
  with_shop(() => {
    process = start_till("1")
    expect ask(process, "new") == "ok started 1-1"
    process.close_output()
    process.type_text("30\n10\n")
    expect process.wait_for_exit(1s) == 3
    expect baskets("recover 1-1").stdout
      == "recovered and parked 1-1: 1 product, R$ 2,15\nlast change: scanned 1*30\n"
  })
}

test "an id that's too long for a file's name doesn't stop the till" {
  with_shop(() => {
    id = each("{"a".repeat(300)}-1", "1-{"1".repeat(300)}")
    expect run_till("1", "new, join {id}").stdout
      == "ok started 1-1\nrefused: a basket is written like 3-17\nok parked 1-1\n"

    longest = "a".repeat(64)
    _ = till(longest, "new, 2*10, split 10, join {longest}-2, close")
  })
}

test "a till that stalls at any point of a claim doesn't get a basket that has moved on" {
  (operation, ending) = (each(1..=most_file_operations), each("park", "close"))
  with_shop(() => {
    _ = till("1", "new, 10")
    (stalled, rival) = sim.pause_at_file_operation(
      operation,
      1m,
      () => run_till("2", "resume 1-1, 20"),
      _ => run_till("3", "resume 1-1, 30, {ending}"),
    )

    if operation == most_file_operations { expect rival is none }
    shown = baskets("show 1-1").stdout
    expect shown.contains("Leite")
    expect shown.contains("Arroz") == (stalled.exit_code == 0)
    expect shown.contains("Sal") == (rival?.exit_code == 0)
    expect stalled.exit_code == 0 or (stalled.exit_code == 1 and rival?.exit_code == 0)
  })
}

test "a basket with a product that has left the list can be resumed, but not closed" {
  with_shop(() => {
    _ = till("1", "new, 30")
    write_file("shop/prices.csv", "code;name;from;price\n10;Leite 1 L;1;6\n")
    expect run_till("2", "resume 1-1, close").stdout.lines() == [
      "ok resumed 1-1: 1 product, no total: 30 isn't on the price list",
      "refused: 30 isn't on the price list",
      "ok parked 1-1",
    ]
  })
}
