import tasks
import server/scenarios { write_file }
import ./shop { ask, park_three_carts, run_till, start_till, till, till_after, with_shop }

with scenarios

test "three carts are paid for at one till, at the case prices that they reach together" {
  with_shop(() => {
    park_three_carts()
    expect till("4", "resume 1-1, join 2-1, join 3-1, close") == [
      "ok resumed 1-1: 2 products, R$ 29,60",
      "ok joined 2-1 into 1-1: 3 products, R$ 119,83",
      "ok joined 3-1 into 1-1: 3 products, R$ 218,03",
      "10  Leite 1 L   12 x   4,99   59,88  case price",
      "20  Arroz 5 kg   6 x  26,00  156,00  case price",
      "30  Sal 1 kg     1 x   2,15    2,15",
      "TOTAL R$ 218,03",
      "ok closed 1-1",
    ]
    expect run_till("2", "resume 2-1").stdout == "refused: 2-1 was joined into 1-1\n"
  })
}

test "only a parked basket can be joined, and only once" {
  with_shop(() => {
    park_three_carts()
    _rival = till_after("3", "resume 3-1")
    process = start_till("1")
    expect ask(process, "join 2-1") == "refused: there's no basket at this till"
    expect ask(process, "resume 1-1").starts_with("ok")
    expect ask(process, "join 1-1") == "refused: 1-1 is open at till 1"
    expect ask(process, "join 3-1") == "refused: 3-1 is open at till 3"
    expect ask(process, "join 2-1").starts_with("ok")
    expect ask(process, "join 2-1") == "refused: 2-1 was joined into 1-1"
  })
}

test "a join that can't be counted leaves both baskets as they were" {
  with_shop(() => {
    write_file("shop/prices.csv", "code;name;from;price\n10;Sacola;1;0\n")
    _ = till("1", "new, {Int.max_value()}*10")
    expect run_till("2", "new, 10, join 1-1, park, resume 1-1").stdout.lines()[2..5] == [
      "refused: that's too many of 10 to count",
      "ok parked 2-1",
      "ok resumed 1-1: 1 product, R$ 0,00",
    ]
  })
}

test "of two tills that join the same basket at once, exactly one gets it" {
  with_shop(() => {
    park_three_carts()
    runs = simulate(only: [], () => {
      tasks.map(["1", "2"], name => run_till(name, "resume {name}-1, join 3-1"))
    })

    expect runs.count(run => run.stdout.contains("ok joined 3-1")) == 1
    expect till("4", "resume 1-1, join 2-1")[1] == "ok joined 2-1 into 1-1: 3 products, R$ 218,03"
  })
}

test "a split reprices both parts, and joining them again restores the total" {
  with_shop(() => {
    expect till("1", "new, 24*10, 20, split 3*10 20 2*10, park")[3..5]
      == ["left in 1-1: 1 product, R$ 94,81", "ok split off and parked 1-2: 2 products, R$ 56,35"]
    expect till("2", "resume 1-2, join 1-1")[1] == "ok joined 1-1 into 1-2: 2 products, R$ 136,90"
  })
}

test "a split of more than is there makes no basket" {
  with_shop(() => {
    expect run_till("1", "new, 5*10, split 6*10, park, resume 1-2, resume 1-1").stdout.lines()[2..6]
      == [
        "refused: the basket has only 5 of 10",
        "ok parked 1-1",
        "refused: there's no basket 1-2",
        "ok resumed 1-1: 1 product, R$ 27,45",
      ]
  })
}
