test "adding and removing keep each product's count" {
  var items = Items.of("10", 3)
  items.add(Items.of("20", 1))
  items.add(Items.of("10", 9))
  expect items.count("10") == 12 and items.count("20") == 1 and items.count("30") == 0

  items.remove(Items.of("20", 1))
  expect items == Items.of("10", 12)
}

test "a shortage or an overflow names its product" {
  items = Items.of("10", 3)
  expect items.find_shortage(Items.of("10", 3)) is none
  expect items.find_shortage(Items.of("10", 4)) == "10"
  expect items.find_shortage(Items.of("20", 1)) == "20"
  expect items.find_overflow(Items.of("10", Int.max_value() - 3)) is none
  expect items.find_overflow(Items.of("10", Int.max_value() - 2)) == "10"
}
