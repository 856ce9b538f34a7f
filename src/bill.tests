import ./price_csv { parse_in_force }
import ./wording { itemize }

fn price_list() -> PriceList {
  parse_in_force("code;name;from;price\n10;Leite 1 L;1;5,49\n10;;12;4,99\n20;Feijão 30 kg;1;215\n")
}

fn basket_of(scans: [(Code, Quantity)]) -> Items { Items { counts: Map.of_pairs(scans) } }

test "a bill has a line for each product, in order of code" {
  expect itemize(make(price_list(), basket_of([("20", 5), ("10", 12)]))) == """
    10  Leite 1 L     12 x    4,99     59,88  case price
    20  Feijão 30 kg   5 x  215,00  1.075,00
    TOTAL R$ 1.134,88
    """
  expect itemize(make(price_list(), Items {})) == "TOTAL R$ 0,00"
}

test "there's no total if a product has no price, or the sum can't be held" {
  expect make(price_list(), basket_of([("10", 1), ("30", 1)])) fails :no_price("30")
  expect make(price_list(), basket_of([("10", Int.max_value())])) fails :too_many_to_price("10")
  large_sum = basket_of([("10", Int.max_value() / 499), ("20", 1)])
  expect make(price_list(), large_sum) fails :too_many_to_price("20")
}

fn juices() -> PriceList {
  parse_in_force("""
    code;name;from;price;mix
    10;Leite;1;5,49;
    10;;6;4,99;
    21;Uva;1;3,20;suco
    21;;6;2,90;
    22;Caju;1;3,50;suco
    22;;10;3,00;
    23;Amostra;1;0;suco
    """)
}

test "a mix is counted together, and each product goes by its own rows" {
  expect itemize(make(juices(), basket_of([("22", 2), ("10", 4), ("21", 4)]))) == """
    10  Leite  4 x  5,49  21,96
    21  Uva    4 x  2,90  11,60  case price
    22  Caju   2 x  3,50   7,00
    TOTAL R$ 40,56
    """
}

test "a scan is priced with the rest of its mix, and not with goods that have left the list" {
  basket = basket_of([("22", 2), ("99", 50), ("10", 4), ("21", 1)])
  expect price_after_scan(juices(), basket, "21", 2) == 3.20
  expect price_after_scan(juices(), basket, "21", 3) == 2.90
  expect price_after_scan(juices(), basket, "99", 1) fails :no_price("99")
}

test "a mix that's too large to count is refused, and doesn't stop other scans" {
  samples = basket_of([("23", Int.max_value() - 1)])
  expect price_after_scan(juices(), samples, "21", 1) == 2.90
  expect price_after_scan(juices(), samples, "21", 2) fails :too_many_to_count("21")

  joined = basket_of([("23", Int.max_value()), ("21", 1)])
  expect make(juices(), joined) fails :too_many_to_price("21")
  expect price_after_scan(juices(), joined, "10", 1) == 5.49
}

fn with_cases() -> PriceList {
  parse_in_force("""
    code;name;from;price;holds
    10;Leite;1;5,49;
    10;;12;4,99;
    106;Fardo;;;6*10
    112;Caixa;;;12*10
    199;Navio;;;{Int.max_value()}*10
    """)
}

test "cases of several sizes count together with loose units" {
  expect make(with_cases(), basket_of([("112", 1), ("10", 5)])).total == 84.83
  expect itemize(make(with_cases(), basket_of([("106", 1), ("10", 5)]))) == """
    10   Leite  5 x   5,49  27,45
    106  Fardo  1 x  32,94  32,94
    TOTAL R$ 60,39
    """
  expect itemize(make(with_cases(), basket_of([("106", 1), ("112", 2)]))) == """
    106  Fardo  1 x  29,94   29,94  case price
    112  Caixa  2 x  59,88  119,76  case price
    TOTAL R$ 149,70
    """
}

test "a case whose units or price can't be held is refused" {
  expect price_after_scan(with_cases(), Items {}, "199", 1) fails :too_many_to_price("199")
  expect price_after_scan(with_cases(), Items {}, "199", 2) fails :too_many_to_count("199")
  ship = basket_of([("199", 1)])
  expect price_after_scan(with_cases(), ship, "10", 1) fails :too_many_to_count("10")
  expect make(with_cases(), basket_of([("199", each(1, 2))])) fails :too_many_to_price("199")
}

test "a discount comes off after case prices, and changes no product's line" {
  expect itemize(make(price_list(), basket_of([("20", 5), ("10", 12)]), 1004.88)) == """
    10  Leite 1 L     12 x    4,99     59,88  case price
    20  Feijão 30 kg   5 x  215,00  1.075,00
    DISCOUNT R$ 1.004,88
    TOTAL R$ 130,00
    """
}

test "no more comes off than the goods cost" {
  discount: Price = money.Reais.units(each(549, 550, Int.max_value()))
  expect itemize(make(price_list(), basket_of([("10", 1)]), discount))
    == "10  Leite 1 L  1 x  5,49  5,49\nDISCOUNT R$ 5,49\nTOTAL R$ 0,00"
  expect itemize(make(price_list(), Items {}, discount)) == "TOTAL R$ 0,00"
}
