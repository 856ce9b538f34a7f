// Takes agreed amounts off baskets through the real main.
import server/scenarios { CommandResult, power_loss }
import ./mishaps { stop }
import ./shop {
  ask, baskets, milk_and_salt, put_in_force, run_till, till, till_after, with_prices, with_shop,
}

with scenarios

const milk_only = "code;name;from;price\n10;Leite;1;6,00\n"

test "the last discount stays through a park and a split, and is on the receipt for good" {
  with_prices(milk_and_salt, () => {
    haggling = "discount 10, discount 64,18, discount 4,18, discount 64,19"
    haggled = """
      refused: an amount is written like 1234,50
      refused: there's no basket at this till
      ok started 1-1
      ok 1 x Leite caixa: 1 in the basket at 59,88
      ok 2 x Sal: 2 in the basket at 2,15
      ok R$ 10,00 off 1-1: 2 products, R$ 54,18
      ok R$ 64,18 off 1-1: 2 products, R$ 0,00
      ok R$ 4,18 off 1-1: 2 products, R$ 60,00
      refused: the goods cost only R$ 64,18
      110  Leite caixa  1 x  59,88  59,88  case price
      30   Sal          2 x   2,15   4,30
      DISCOUNT R$ 4,18
      TOTAL R$ 60,00
      ok basket 1-1 is still open
      ok parked 1-1

      """
    expect run_till("1", "discount 1.500, discount 1, new, 110, 2*30, {haggling}, total, park")
      == CommandResult { exit_code: 1, stdout: haggled }
    expect baskets("list") == CommandResult { stdout: "1-1  parked  2 products, R$ 60,00\n" }
    expect baskets("show 1-1").stdout.ends_with("4,30\nDISCOUNT R$ 4,18\nTOTAL R$ 60,00\n")

    receipt = """
      110  Leite caixa  1 x  59,88  59,88  case price
      30   Sal          1 x   2,15   2,15
      DISCOUNT R$ 4,18
      TOTAL R$ 57,85
      """
    paid = """
      ok resumed 1-1: 2 products, R$ 60,00
      left in 1-1: 2 products, R$ 57,85
      ok split off and parked 2-1: 1 product, R$ 2,15
      refused: the total is R$ 57,85
      {receipt}
      ok closed 1-1

      """
    expect run_till("2", "resume 1-1, split 30, close 62,03, close 57,85")
      == CommandResult { exit_code: 1, stdout: paid }
    expect baskets("list").stdout == "2-1  parked  1 product, R$ 2,15\n"

    expect put_in_force(milk_only).exit_code == 0
    expect baskets("show 1-1") == CommandResult { stdout: "1-1 is closed\n{receipt}\n" }
  })
}

test "a discount is cut to what the goods cost, applies whole again, and is removed by 0" {
  with_prices(milk_and_salt, () => {
    expect till("3", "new, 2*10, discount 8, void 10, total, 11*10, total, park") == [
      "ok started 3-1",
      "ok 2 x Leite: 2 in the basket at 5,49",
      "ok R$ 8,00 off 3-1: 1 product, R$ 2,98",
      "ok voided 1 of 10: 1 in the basket",
      "10  Leite  1 x  5,49  5,49",
      "DISCOUNT R$ 5,49",
      "TOTAL R$ 0,00",
      "ok basket 3-1 is still open",
      "ok 11 x Leite: 12 in the basket at 4,99",
      "10  Leite  12 x  4,99  59,88  case price",
      "DISCOUNT R$ 8,00",
      "TOTAL R$ 51,88",
      "ok basket 3-1 is still open",
      "ok parked 3-1",
    ]

    expect put_in_force(milk_only) == CommandResult { stdout: "1 product priced\n" }
    expect till("4", "resume 3-1, discount 0, close") == [
      "ok resumed 3-1: 1 product, R$ 64,00",
      "ok R$ 0,00 off 3-1: 1 product, R$ 72,00",
      "10  Leite  12 x  6,00  72,00",
      "TOTAL R$ 72,00",
      "ok closed 3-1",
    ]
  })
}

test "a running till limits a discount by the list that's in force now" {
  with_prices(milk_and_salt, () => {
    process = till_after("1", "new, 10")
    expect put_in_force(milk_only).exit_code == 0
    expect ask(process, "discount 5,90") == "ok R$ 5,90 off 1-1: 1 product, R$ 0,10"
    expect put_in_force(milk_and_salt).exit_code == 0
    expect ask(process, "discount 5,90") == "refused: the goods cost only R$ 5,49"
  })
}

test "a basket that has no total is refused any discount" {
  with_prices(milk_and_salt, () => {
    _ = till("2", "new, 30")
    expect put_in_force(milk_only).exit_code == 0
    stdout = """
      ok resumed 2-1: 1 product, no total: 30 isn't on the price list
      refused: 30 isn't on the price list
      ok parked 2-1

      """
    expect run_till("4", "resume 2-1, discount {each(0, 1, 999)}, park")
      == CommandResult { exit_code: 1, stdout }
  })
}

test "a discount outlasts an unpacking and an empty basket, and the till's next basket has none" {
  with_prices(milk_and_salt, () => {
    lines = "new, 110, discount 1, unpack 110, void 12*10, total, discount 0,01, 30, park, new, 30"
    expect run_till("1", lines).stdout.lines()[5..8]
      == ["TOTAL R$ 0,00", "ok basket 1-1 is still open", "refused: the goods cost only R$ 0,00"]
    expect baskets("list").stdout
      == "1-1  parked  1 product, R$ 1,15\n1-2  parked  1 product, R$ 2,15\n"
  })
}

test "recovery keeps a discount, and names it" {
  with_prices(milk_and_salt, () => {
    stop(till_after("1", "new, 110, discount 4,18"))
    if each(false, true) { power_loss() }
    expect baskets("list").stdout == "1-1  abandoned by till 1  1 product, R$ 55,70\n"
    expect baskets("recover 1-1").stdout
      == "recovered and parked 1-1: 1 product, R$ 55,70\nlast change: discount 4,18\n"
  })
}

test "a join adds the discounts, whichever basket is in hand, until another is typed" {
  with_prices(milk_and_salt, () => {
    _ = till("1", "new, 110, discount 5")
    _ = till("2", "new, 2*30, discount 0,30")
    (target, source) = each(("1-1", "2-1"), ("2-1", "1-1"))
    expect till("3", "resume {target}, join {source}")[1]
      == "ok joined {source} into {target}: 2 products, R$ 58,88"
    expect till("4", "new, join {target}, discount 4,18")[1..3] == [
      "ok joined {target} into 4-1: 2 products, R$ 58,88",
      "ok R$ 4,18 off 4-1: 2 products, R$ 60,00",
    ]
  })
}

test "two discounted baskets reach a case price together, and are joined and closed only once" {
  with_prices(milk_and_salt, () => {
    parking = """
      refused: 99 isn't on the price list
      refused: there's no basket at this till
      ok started 1-1
      ok 5 x Leite: 5 in the basket at 5,49
      ok R$ 1,00 off 1-1: 1 product, R$ 26,45
      refused: park or close 1-1 first
      ok parked 1-1

      """
    expect run_till("1", "99, 10, new, 5*10, discount 1, new")
      == CommandResult { exit_code: 1, stdout: parking }

    paying = """
      ok started 2-1
      ok 7 x Leite: 7 in the basket at 5,49
      ok R$ 0,20 off 2-1: 1 product, R$ 38,23
      ok joined 1-1 into 2-1: 1 product, R$ 58,68
      refused: 1-1 was joined into 2-1
      10  Leite  12 x  4,99  59,88  case price
      DISCOUNT R$ 1,20
      TOTAL R$ 58,68
      ok closed 2-1
      refused: 2-1 is already closed

      """
    expect run_till("2", "new, 7*10, discount 0,20, join 1-1, join 1-1, close 58,68, resume 2-1")
      == CommandResult { exit_code: 1, stdout: paying }
  })
}

test "a split that's joined back either way round has its whole discount, once" {
  with_prices(milk_and_salt, () => {
    expect till("1", "new, 110, 30, discount 10, split 110")[4..6]
      == ["left in 1-1: 1 product, R$ 0,00", "ok split off and parked 1-2: 1 product, R$ 59,88"]
    _ = till("2", "{each("resume 1-1, join 1-2", "resume 1-2, join 1-1")}, close 52,03")
  })
}

test "a join whose discounts can't be added leaves both baskets as they were" {
  with_shop(() => {
    most = "92233720368547758,07"
    expect put_in_force("code;name;from;price\n10;Navio;1;{most}\n30;Sal;1;2,15").exit_code == 0
    _ = till("1", "new, 10, discount {most}")
    expect run_till("2", "new, 30, discount 0,01, join 1-1").stdout.lines()[3]
      == "refused: the two discounts are too large to add up"
    expect baskets("list").stdout
      == "1-1  parked  1 product, R$ 0,00\n2-1  parked  1 product, R$ 2,14\n"
  })
}

test "help lists discount" {
  with_shop(() => {
    expect till("1", "help").any(line => line.starts_with("discount AMOUNT "))
  })
}
