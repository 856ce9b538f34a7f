import tasks
import server/scenarios { CommandResult, power_loss, read_file, remove_file, write_file }
import ./mishaps { stop }
import ./shop { ask, baskets, refused, run_till, start_till, till, till_after, with_shop }

with scenarios

// Leaves basket 1-1 with a till that has been killed.
fn abandon_basket() { stop(till_after("1", "new, 12*10, 20")) }

const recovered = CommandResult {
  stdout: "recovered and parked 1-1: 2 products, R$ 88,78\nlast change: scanned 1*20\n",
}

test "a dead till's basket is recovered up to its last confirmed scan" {
  with_shop(() => {
    abandon_basket()
    if each(false, true) { power_loss() }
    expect baskets("recover 1-1") == recovered
    expect baskets("recover 1-1") == refused("1-1 is parked, so any till can resume it")
    expect till("2", "resume 1-1, close 88,78").last() == "ok closed 1-1"
    expect baskets("recover 1-1") == refused("1-1 is already closed")
  })
}

test "a scan that was half written is dropped, and the basket can be added to" {
  with_shop(() => {
    abandon_basket()
    path = "shop/baskets/1-1.open.1"
    write_file(path, ((read_file(path) else "").bytes) + `0badc0de {"scanned":["3`)
    expect baskets("recover 1-1") == recovered
    expect till("2", "resume 1-1, 30, park, resume 1-1")[3]
      == "ok resumed 1-1: 3 products, R$ 90,93"
  })
}

test "a basket isn't taken from a till that's alive" {
  with_shop(() => {
    process = start_till("1")
    expect ask(process, "new") == "ok started 1-1"
    expect baskets("recover 1-1") == refused("1-1 is open at till 1")
    expect ask(process, "park") == "ok parked 1-1"
  })
}

test "two supervisors and a till race for a dead till's basket" {
  with_shop(() => {
    abandon_basket()
    (first, second, checkout) = simulate(only: [], () => {
      tasks.all(
        () => baskets("recover 1-1"),
        () => baskets("recover 1-1"),
        () => run_till("2", "resume 1-1, 30"),
      )
    })

    expect [first, second].count(run => run == recovered) == 1
    expect [first, second].count(run => run.exit_code == 1) == 1
    expected = if checkout.exit_code == 0 { "3 products, R$ 90,93" } else { "2 products, R$ 88,78" }
    expect till("3", "resume 1-1")[0] == "ok resumed 1-1: {expected}"
  })
}

test "a till that restarts names the basket that it left, and can serve others meanwhile" {
  with_shop(() => {
    abandon_basket()
    expect run_till("1", "new") == CommandResult {
      stdout: "ok started 1-2\nok parked 1-2\n",
      stderr: "baskets: this till left 1-1 open; ask a supervisor to recover it\n",
    }

    expect baskets("recover 1-1") == recovered
  })
}

test "a damaged basket isn't recovered, and is left as it is" {
  with_shop(() => {
    abandon_basket()
    path = "shop/baskets/1-1.open.1"
    damaged = (read_file(path) else "").replace(",12]", ",13]")
    write_file(path, damaged)
    expect baskets("recover 1-1") == refused("the file of 1-1 is damaged at line 2")
    expect read_file(path) == damaged
  })
}

test "a basket that's tied to a dead till's is out of reach until that one is recovered" {
  with_shop(() => {
    abandon_basket()
    _ = till("2", "new, 30")
    (place, doing) = each(("joining", "joined into"), ("splitting", "split from"))
    write_file("shop/baskets/2-1.{place}.1-1", read_file("shop/baskets/2-1.parked") else "")
    remove_file("shop/baskets/2-1.parked")

    reason = "2-1 is being {doing} 1-1; if that's stuck, recover 1-1"
    expect baskets("recover 2-1") == refused(reason) and baskets("show 2-1") == refused(reason)
    expect run_till("2", each("resume 2-1", "new, join 2-1")).stdout.contains("refused: {reason}\n")
  })
}

test "a close that was interrupted after its receipt was filed is finished with the same receipt" {
  with_shop(() => {
    _ = till("1", "new, 30, close")
    finished = read_file("shop/finished/1-1") else ""
    write_file("shop/baskets/1-1.open.1", finished)
    expect baskets("show 1-1") == refused("1-1 is being closed; if that's stuck, recover 1-1")
    expect baskets("recover 1-1").stdout
      == "1-1 had been closed\n30  Sal 1 kg  1 x  2,15  2,15\nTOTAL R$ 2,15\n"
    expect read_file("shop/finished/1-1") == finished and baskets("list").stdout == ""
  })
}
