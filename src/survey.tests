import tasks
import server/scenarios { CommandResult, read_file, write_file }
import ./mishaps { kill_before, most_file_operations, stop }
import ./shop {
  ask, baskets, park_three_carts, refused, run_till, start_till, till, till_after, with_shop,
}

with scenarios

test "the list tells a live till from a dead one" {
  with_shop(() => {
    expect baskets("list") == CommandResult {}
    park_three_carts()
    _alive = till_after("2", "resume 2-1")
    stop(till_after("3", "resume 3-1"))
    write_file("shop/baskets/4-1.parked", "nonsense\n")

    expect baskets("list").stdout == """
      1-1  parked               2 products, R$ 29,60
      2-1  open at till 2       2 products, R$ 96,23
      3-1  abandoned by till 3  1 product, R$ 115,60
      4-1  parked               the file of 4-1 is damaged at line 1

      """
  })
}

test "a damaged size doesn't hide the other baskets" {
  with_shop(() => {
    park_three_carts()
    write_file("shop/sizes/2-1", "many\n")
    expect baskets("list").stdout == """
      1-1  parked  2 products, R$ 29,60
      2-1  parked  sizes/2-1 is damaged
      3-1  parked  1 product, R$ 115,60

      """
    expect baskets("show 2-1") == refused("sizes/2-1 is damaged")
  })
}

test "new prices change a parked basket's total, and not a receipt" {
  with_shop(() => {
    _ = till("1", "new, 30, park, new, 30, park, new, join 1-2, close")
    write_file("shop/prices.csv", "code;name;from;price\n30;Sal;1;3\n")
    expect baskets("show 1-1").stdout == "1-1 is parked\n30  Sal  1 x  3,00  3,00\nTOTAL R$ 3,00\n"
    expect baskets("show 1-2").stdout == "1-2 was joined into 1-3\n"
    expect baskets("show 1-3").stdout
      == "1-3 is closed\n30  Sal 1 kg  1 x  2,15  2,15\nTOTAL R$ 2,15\n"
    expect baskets("show 1-4") == refused("there's no basket 1-4")
  })
}

test "a list that's made during a join doesn't count the items twice" {
  with_shop(() => {
    _ = till("1", "new, 30")
    process = start_till("2")
    expect ask(process, "new") == "ok started 2-1"
    (listed, reply) = simulate(only: [], () => {
      tasks.all(() => baskets("list"), () => ask(process, "join 1-1"))
    })

    expect reply == "ok joined 1-1 into 2-1: 1 product, R$ 2,15"
    expect listed.exit_code == 0 and listed.stdout.count("R$ 2,15") <= 1
    expect listed.stdout.contains("R$ 2,15") or listed.stdout.contains("being joined into 2-1")
  })
}

test "a basket that's being closed isn't taken for an old copy" {
  with_shop(() => {
    process = till_after("1", "new, 30")
    (listed, reply) = simulate(only: [], () => {
      tasks.all(() => baskets("list"), () => ask(process, "close"))
    })

    expect reply == "ok closed 1-1" and listed.exit_code == 0
    expect listed.stdout is "" | "1-1  open at till 1  1 product, R$ 2,15\n"
      or listed.stdout == "1-1  open at till 1  {being_closed}\n"
  })
}

const being_closed = "1-1 is being closed; if that's stuck, recover 1-1"

test "a sale whose till died just after saving the receipt isn't listed at new prices" {
  with_shop(() => {
    _ = till("1", "new, 5*10, close")
    write_file("shop/baskets/1-1.open.1", read_file("shop/finished/1-1") else "")
    write_file("shop/prices.csv", "code;name;from;price\n10;Leite;1;6\n")
    expect baskets("list").stdout == "1-1  abandoned by till 1  {being_closed}\n"
  })
}

// All that the commands print about 1-1, before it's recovered and after.
fn all_said() -> Text {
  var runs = List<CommandResult>()
  for _ in 0..2 {
    runs.append([baskets("list"), baskets("show 1-1"), run_till("2", "resume 1-1, total")])
    runs.push(baskets("recover 1-1"))
  }

  runs.map(run => run.stdout + run.stderr).join("")
}

test "wherever a close is cut off, a sale that stands is shown with no total but its receipt's" {
  operation = each(1..=most_file_operations)
  with_shop(() => {
    was_killed = kill_before(operation, till_after("1", "new, 5*10"), "close")
    write_file("shop/prices.csv", "code;name;from;price\n10;Leite;1;6\n")

    said = all_said()
    is_closed = said.contains("1-1 is closed\n")
    expect is_closed or was_killed
    expect said.count("R$ ") == said.count(if is_closed { "R$ 27,45" } else { "R$ 30,00" })
  })
}
