test "a void takes back no more than was scanned" {
  var basket = Basket.new()
  basket.apply(:scanned("10", 12))
  basket.apply(:voided("10", 2))
  expect basket.apply(:voided("10", 11)) fails :too_few("10", 10)
  expect basket.apply(:scanned("10", Int.max_value())) fails :too_many_to_count("10")
  expect basket.items == Items.of("10", 10)
}

test "a closed basket refuses every event" (event: Event) {
  var basket = Basket.new()
  basket.apply(:closed(Bill { lines: [], total: 0 }))
  expect basket.apply(event) fails :has_ended
  expect basket.apply(:joined_into("1-1")) fails :has_ended
}

test "an unpacking that's refused leaves the cases sealed" {
  var basket = Basket.new()
  basket.apply(:scanned("110", 2))
  basket.apply(:scanned("10", Int.max_value() - 11))
  before = copy basket
  one = Unpacking { case_code: "110", cases: 1, product_code: "10", units: 12 }
  expect basket.apply(:unpacked(one)) fails :too_many_to_count("10")
  expect basket.apply(:unpacked(Unpacking { ..one, cases: 3 })) fails :too_few("110", 2)
  expect basket == before
}

test "a join that's refused brings neither its items nor its discount" {
  var basket = Basket.new()
  basket.apply(:scanned("10", Int.max_value()))
  basket.apply(:discounted(0.01))
  before = copy basket
  most: Price = money.Reais.units(Int.max_value())
  expect basket.apply(:took_in("2-1", Items.of("10", 1), 5)) fails :too_many_to_count("10")
  expect basket.apply(:took_in("2-1", Items.of("30", 1), most)) fails :discounts_too_large
  expect basket == before
}
