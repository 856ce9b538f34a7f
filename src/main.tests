import server/scenarios { check_all_or_nothing, read_file, write_file }
import ./shop { baskets, price_list, refused, with_shop }

with scenarios

test "a list with a mistake leaves the old prices in force" {
  with_shop(() => {
    write_file("new.csv", "code;name;from;price\n10;Leite;1;five\n")
    expect baskets("prices new.csv")
      == refused("the price list can't be used: line 2: a price is written like 1234,50")
    expect read_file("shop/prices.csv") == price_list
  })
}

test "whatever fails, the prices are the old ones or the new ones" {
  with_shop(() => {
    write_file("new.csv", "code;name;from;price\n10;Leite;1;6\n")
    check_all_or_nothing("--store shop prices new.csv")
  })
}

test "a wrong command line exits with 2, and a file that can't be read with 3" {
  with_shop(() => {
    expect baskets("sell").exit_code == 2
    expect baskets("prices missing.csv").exit_code == 3
  })
}
