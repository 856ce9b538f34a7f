// What goods cost, as the claims define it. It's never run, and its arithmetic is exact. Keep it
// apart from bill.stet, which is proved against it, or one slip could change both. The only code
// that it calls is `Product.unit_price`, whose own claims fix its result.
import ./basket { Unpacking }
import ./items { Code, Items }
import ./prices { Case, Pool, Price, PriceList }

// The loose product that a code is, or that it holds.
pub spec fn loose_code(list: PriceList, code: Code) -> Code {
  if list.products.has(code) { code } else { list.cases.get(code)?.product_code else code }
}

// How many units of that product are in one of `code`.
pub spec fn units_in(list: PriceList, code: Code) -> Int {
  if list.products.has(code) { 1 } else { list.cases.get(code)?.units else 1 }
}

pub spec fn is_listed(list: PriceList, code: Code) -> Bool {
  list.products.has(loose_code(list, code))
}

pub spec fn pool_of(list: PriceList, code: Code) -> Pool? {
  product = try list.products.get(loose_code(list, code))
  if product.mix is some(mix) { :mix(mix) } else { :alone(loose_code(list, code)) }
}

// How many units one of `code` adds to a pool's count.
pub spec fn units_toward(list: PriceList, pool: Pool, code: Code) -> Int {
  if pool_of(list, code) == pool { units_in(list, code) } else { 0 }
}

pub spec fn pool_count(list: PriceList, items: Items, pool: Pool) -> Int {
  items.sum(code => units_toward(list, pool, code))
}

// The count that picks the price of `code` in a basket.
pub spec fn deciding_count(list: PriceList, items: Items, code: Code) -> Int {
  pool = pool_of(list, code) else return 0
  pool_count(list, items, pool)
}

// What one of `code` costs at that count, in centavos.
pub spec fn cost_at(list: PriceList, code: Code, count: Int) -> Int {
  product = list.products.get(loose_code(list, code)) else return 0

  // No row is from more than an Int holds.
  units_in(list, code) * product.unit_price(min(max(count, 0), Int.max_value())).units
}

// What one of `code` costs in a basket.
pub spec fn cost(list: PriceList, items: Items, code: Code) -> Int {
  cost_at(list, code, deciding_count(list, items, code))
}

pub spec fn total_cost(list: PriceList, items: Items) -> Int {
  items.sum(code => cost(list, items, code))
}

// What the shopkeeper pays, in centavos.
pub spec fn amount_due(list: PriceList, items: Items, discount: Price) -> Int {
  max(total_cost(list, items) - discount.units, 0)
}

pub spec fn is_case(list: PriceList, code: Code, case: Case) -> Bool {
  list.cases.get(code) == case
    and not list.products.has(code)
    and list.products.has(case.product_code)
}

// Whether it gives just the units that the list says are in those cases.
pub spec fn is_by_list(list: PriceList, unpacking: Unpacking) -> Bool {
  list.cases.get(unpacking.case_code) is some(case)
    and is_case(list, unpacking.case_code, case)
    and unpacking.product_code == case.product_code
    and unpacking.units == unpacking.cases * case.units
}
