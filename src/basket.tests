test "a void takes back no more than was scanned" {
  var basket = Basket.new()
  basket.apply(:scanned("10", 12))
  basket.apply(:voided("10", 2))
  expect basket.apply(:voided("10", 11)) fails :too_few("10", 10)
  expect basket.apply(:scanned("10", Int.max_value())) fails :too_many("10")
  expect basket.items == Items.of("10", 10)
}

test "a closed basket refuses every event" (event: Event) {
  var basket = Basket.new()
  basket.apply(:closed(Bill { lines: [], total: 0 }))
  expect basket.apply(event) fails :has_ended
  expect basket.apply(:joined_into("1-1")) fails :has_ended
}
