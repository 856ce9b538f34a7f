// Sells sealed cases and mixed flavors through the real main.
import server/scenarios { CommandResult, write_file }
import ./mishaps { stop }
import ./shop { ask, baskets, put_in_force, refused, run_till, till, till_after, with_prices }

with scenarios

const case_list = """
  code;name;from;price;mix;holds
  110;Leite caixa;;;;12*10
  10;Leite;1;5,49;;
  10;;12;4,99;;
  10;;36;4,50;;
  21;Suco uva;1;3,20;suco;
  21;;6;2,90;;
  22;Suco caju;1;3,50; suco ;
  22;;10;3,00;suco;
  122;Suco caju fardo;;;;4*22
  """

// A case of milk has 6, and the juices aren't mixed.
const later_list = """
  code;name;from;price;holds
  10;Leite;1;5,49;
  10;;12;4,99;
  110;Leite caixa;;;6*10
  21;Suco uva;1;3,20;
  21;;6;2,90;
  22;Suco caju;1;3,50;
  22;;10;3,00;
  122;Suco caju fardo;;;4*22
  """

fn with_cases(scene: fn()) { with_prices(case_list, scene) }

test "cases and flavors from two tills count together, and a later list leaves the receipt alone" {
  with_cases(() => {
    expect till("1", "new, 5*10, 110, 122, total, park") == [
      "ok started 1-1",
      "ok 5 x Leite: 5 in the basket at 5,49",
      "ok 1 x Leite caixa: 1 in the basket at 59,88",
      "ok 1 x Suco caju fardo: 1 in the basket at 14,00",
      "10   Leite            5 x   4,99  24,95  case price",
      "110  Leite caixa      1 x  59,88  59,88  case price",
      "122  Suco caju fardo  1 x  14,00  14,00",
      "TOTAL R$ 98,83",
      "ok basket 1-1 is still open",
      "ok parked 1-1",
    ]

    receipt = """
      10   Leite            5 x   4,99  24,95  case price
      110  Leite caixa      1 x  59,88  59,88  case price
      122  Suco caju fardo  1 x  14,00  14,00
      21   Suco uva         3 x   2,90   8,70  case price
      22   Suco caju        2 x   3,50   7,00
      TOTAL R$ 114,53
      """
    expect till("2", "new, 4*21, 2*22, join 1-1, total, split 21, close").join("\n") == """
      ok started 2-1
      ok 4 x Suco uva: 4 in the basket at 3,20
      ok 2 x Suco caju: 2 in the basket at 3,50
      ok joined 1-1 into 2-1: 5 products, R$ 114,43
      10   Leite            5 x   4,99  24,95  case price
      110  Leite caixa      1 x  59,88  59,88  case price
      122  Suco caju fardo  1 x  12,00  12,00  case price
      21   Suco uva         4 x   2,90  11,60  case price
      22   Suco caju        2 x   3,00   6,00  case price
      TOTAL R$ 114,43
      ok basket 2-1 is still open
      left in 2-1: 5 products, R$ 114,53
      ok split off and parked 2-2: 1 product, R$ 3,20
      {receipt}
      ok closed 2-1
      """

    expect put_in_force(later_list) == CommandResult { stdout: "5 products priced\n" }
    expect baskets("show 2-1") == CommandResult { stdout: "2-1 is closed\n{receipt}\n" }
  })
}

test "a list with a case of cases leaves the old one in force" {
  with_cases(() => {
    expect put_in_force("""
      code;name;from;price;mix;holds
      10;Leite;1;9,99;;
      110;Leite caixa;;;;12*10
      210;Leite palete;;;;80*110
      """)
      == refused("the price list can't be used: line 4: a case can't hold a case")
    expect till("1", "new, 110")[1] == "ok 1 x Leite caixa: 1 in the basket at 59,88"
  })
}

test "a case is voided and split whole, and never reached into" {
  with_cases(() => {
    expect run_till("1", "new, 3*110, 10, void 2*10, split 2*10, void 110, split 110").stdout
        .lines()[3..8]
      == [
        "refused: the basket has only 1 of 10",
        "refused: the basket has only 1 of 10",
        "ok voided 1 of 110: 2 in the basket",
        "left in 1-1: 2 products, R$ 64,87",
        "ok split off and parked 1-3: 1 product, R$ 59,88",
      ]
  })
}

test "a case that has left the list counts toward nothing, and doesn't stop a scan" {
  with_cases(() => {
    _ = till("1", "new, 110")
    expect put_in_force("code;name;from;price\n10;Leite;1;5,49\n10;;12;4,99").exit_code == 0
    expect run_till("1", "resume 1-1, 10, total").stdout.lines()[1..3]
      == ["ok 1 x Leite: 1 in the basket at 5,49", "refused: 110 isn't on the price list"]
  })
}

test "a scan of more units than can be counted changes nothing" {
  with_cases(() => {
    expect run_till("1", "new, {Int.max_value() / 12 + 1}*110, 110").stdout.lines()[1..3] == [
      "refused: that's too many of 110 to count",
      "ok 1 x Leite caixa: 1 in the basket at 59,88",
    ]
  })
}

test "cases are unpacked by the list in force, and a later list doesn't alter those units" {
  with_cases(() => {
    stdout = """
      refused: there's no basket at this till
      ok started 3-1
      ok 3 x Leite caixa: 3 in the basket at 54,00
      refused: the basket has only 0 of 10
      refused: the basket has only 0 of 10
      refused: 77 isn't on the price list
      refused: 10 isn't a sealed case
      refused: the basket has only 3 of 110
      ok unpacked 2 of 110 into 24 of 10
      10   Leite        24 x   4,50  108,00  case price
      110  Leite caixa   1 x  54,00   54,00  case price
      TOTAL R$ 162,00
      ok basket 3-1 is still open
      ok voided 1 of 10: 23 in the basket
      10   Leite        23 x   4,99  114,77  case price
      110  Leite caixa   1 x  59,88   59,88  case price
      TOTAL R$ 174,65
      ok basket 3-1 is still open
      ok parked 3-1

      """
    mistakes = "void 10, split 10, unpack 77, unpack 10, unpack 4*110"
    lines = "unpack 77, new, 3*110, {mistakes}, unpack 2*110, total, void 10, total, park"
    expect run_till("3", lines) == CommandResult { exit_code: 1, stdout }

    expect put_in_force(later_list).exit_code == 0
    expect till("4", "resume 3-1, total, unpack 110, close 144,71") == [
      "ok resumed 3-1: 2 products, R$ 144,71",
      "10   Leite        23 x   4,99  114,77  case price",
      "110  Leite caixa   1 x  29,94   29,94  case price",
      "TOTAL R$ 144,71",
      "ok basket 3-1 is still open",
      "ok unpacked 1 of 110 into 6 of 10",
      "10  Leite  29 x  4,99  144,71  case price",
      "TOTAL R$ 144,71",
      "ok closed 3-1",
    ]
  })
}

test "a running till refuses to unpack more units than can be counted, after a shortage" {
  with_cases(() => {
    process = till_after("1", "new, 2*110, 10")
    expect put_in_force(later_list.replace("6*10", "{Int.max_value()}*10")).exit_code == 0
    expect ask(process, "unpack 3*110") == "refused: the basket has only 2 of 110"
    expect ask(process, "unpack 2*110") == "refused: that's too many of 10 to count"
    expect ask(process, "unpack 110") == "refused: that's too many of 10 to count"
    expect ask(process, "void 10") == "ok voided 1 of 10: 0 in the basket"
    expect ask(process, "unpack 110") == "ok unpacked 1 of 110 into {Int.max_value()} of 10"
    expect ask(process, "void 110") == "ok voided 1 of 110: 0 in the basket"
  })
}

test "with no basket and a list that can't be used, unpack names the one and a scan the other" {
  with_cases(() => {
    write_file("shop/prices.csv", "code;name;from;price\n")
    expect run_till("1", "unpack 110, 110").stdout.lines() == [
      "refused: there's no basket at this till",
      "refused: the price list can't be used: it has no products",
    ]
  })
}

test "recovery names an unpacking, and keeps its units under a later list" {
  with_cases(() => {
    stop(till_after("1", "new, 2*110, unpack 2*110"))
    expect put_in_force(later_list).exit_code == 0
    expect baskets("recover 1-1").stdout
      == "recovered and parked 1-1: 1 product, R$ 119,76\nlast change: unpacked 2*110\n"
  })
}

test "help lists unpack" {
  with_cases(() => {
    expect till("1", "help").any(line => line.starts_with("unpack [N*]CODE "))
  })
}
