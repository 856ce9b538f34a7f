fn price_list() -> PriceList {
  prices.parse("code;name;from;price\n10;Leite 1 L;1;5,49\n10;;12;4,99\n20;Feijão 30 kg;1;215\n")
}

fn basket_of(scans: [(Code, Quantity)]) -> Items { Items { counts: Map.of_pairs(scans) } }

test "a bill has a line for each product, in order of code" {
  expect make(price_list(), basket_of([("20", 5), ("10", 12)])).itemize() == """
    10  Leite 1 L     12 x    4,99     59,88  case price
    20  Feijão 30 kg   5 x  215,00  1.075,00
    TOTAL R$ 1.134,88
    """
  expect make(price_list(), Items {}).itemize() == "TOTAL R$ 0,00"
}

test "there's no total if a product has no price, or the sum can't be held" {
  expect make(price_list(), basket_of([("10", 1), ("30", 1)])) fails :no_price("30")
  expect make(price_list(), basket_of([("10", Int.max_value())])) fails :too_large("10")
  expect make(price_list(), basket_of([("10", Int.max_value() / 499), ("20", 1)])) fails :too_large(
    "20"
  )
}
