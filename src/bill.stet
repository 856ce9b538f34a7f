// Works out a basket's itemized total. Every bill is made afresh from the counts, the price list
// and the discount.
import json { Json }
import ./basket { Basket, Unpacking }
import ./items {
  Code, Items, Quantity, sum_after_two_changes, sum_of_alike, sum_of_joined, sum_of_part,
}
import ./money
import ./prices { Article, Case, Pool, Price, PriceList }

pub data Line {
  code: Code,
  name: Text,
  quantity: Quantity,
  unit_price: Price,
  is_case_price: Bool,
  amount: Price,
}

// `discount` is what came off, which may be less than was agreed. `total` is what's left to pay.
pub data Bill { lines: List<Line>, discount: Price = 0, total: Price }

pub Bill is Json { omits_defaults = true }

pub type Problem = no_price(Code) | too_large(Code) | too_many(Code)

pub fn Problem.message(self) -> Text {
  match self {
    :no_price(code) => "{code} isn't on the price list"
    :too_large(code) => "there are too many of {code} to add up"
    :too_many(code) => "that's too many of {code} to count"
  }
}

// The loose product that a code is, or that it holds.
pub spec fn loose_code(list: PriceList, code: Code) -> Code {
  if list.products.has(code) { code } else { list.cases.get(code)?.product_code else code }
}

// How many units of that product are in one of `code`.
pub spec fn units_in(list: PriceList, code: Code) -> Int {
  if list.products.has(code) { 1 } else { list.cases.get(code)?.units else 1 }
}

pub spec fn is_listed(list: PriceList, code: Code) -> Bool {
  list.products.has(loose_code(list, code))
}

spec fn pool_of(list: PriceList, code: Code) -> Pool? {
  product = try list.products.get(loose_code(list, code))
  if product.mix is some(mix) { :mix(mix) } else { :alone(loose_code(list, code)) }
}

// How many units one of `code` adds to a pool's count.
spec fn units_toward(list: PriceList, pool: Pool, code: Code) -> Int {
  if pool_of(list, code) == pool { units_in(list, code) } else { 0 }
}

spec fn pool_count(list: PriceList, items: Items, pool: Pool) -> Int {
  items.sum(code => units_toward(list, pool, code))
}

// The count that picks the price of `code` in a basket.
pub spec fn deciding_count(list: PriceList, items: Items, code: Code) -> Int {
  pool = pool_of(list, code) else return 0
  pool_count(list, items, pool)
}

// What one of `code` costs at that count, in centavos.
pub spec fn cost_at(list: PriceList, code: Code, count: Int) -> Int {
  product = list.products.get(loose_code(list, code)) else return 0

  // No row is from more than an Int holds.
  units_in(list, code) * product.unit_price(min(max(count, 0), Int.max_value())).units
}

// What one of `code` costs in a basket.
pub spec fn cost(list: PriceList, items: Items, code: Code) -> Int {
  cost_at(list, code, deciding_count(list, items, code))
}

pub spec fn total_cost(list: PriceList, items: Items) -> Int {
  items.sum(code => cost(list, items, code))
}

// What the shopkeeper pays, in centavos.
pub spec fn amount_due(list: PriceList, items: Items, discount: Price) -> Int {
  max(total_cost(list, items) - discount.units, 0)
}

// Adds the units in `quantity` of an article to a count. Returns none if that's too many to hold.
fn add_units(count: Int, article: Article, quantity: Quantity) -> Int? {
  count.checked_add(try quantity.checked_mul(article.units))
}

// What one of an article costs at a count. Returns none if that's too much to hold.
fn price_at(article: Article, count: Int) -> Price? {
  money.Reais.units(try article.product.unit_price(count).units.checked_mul(article.units))
}

// Counts every pool in one pass. Goods that have left the list count toward nothing.
fn count_pools(list: PriceList, items: Items) -> Map<Pool, Int> {
  claim if succeeds {
    every pool: Pool { (result.get(pool) else 0) == pool_count(list, items, pool) }
  }

  claim if fails {
    any code, _ in items.counts { deciding_count(list, items, code) > Int.max_value() }
  }

  var counts = Map<Pool, Int>()
  for code, quantity in items.counts {
    invariant every counted: Pool {
      (counts.get(counted) else 0)
          + _rest.entry_list().sum(entry => entry.value * units_toward(list, counted, entry.key))
        == pool_count(list, items, counted)
    }

    article = list.article(code) else continue
    pool = article.pool()
    counts[pool] =
      add_units(counts.get(pool) else 0, article, quantity) else fail Problem.too_large(code)
  }

  counts
}

// What one of `code` will cost, once `quantity` more of it are in the basket.
pub fn price_after_scan(list: PriceList, items: Items, code: Code, quantity: Quantity) -> Price {
  spec new_count = deciding_count(list, items, code) + quantity * units_in(list, code)
  claim if succeeds { result.units == cost_at(list, code, new_count) }

  // Nothing else in the basket can stop a scan.
  claim succeeds
    == (is_listed(list, code)
      and new_count <= Int.max_value()
      and cost_at(list, code, new_count) <= Int.max_value())

  scanned = list.article(code) else fail Problem.no_price(code)
  pool = scanned.pool()
  var count = add_units(0, scanned, quantity) else fail Problem.too_many(code)
  for other, present in items.counts {
    invariant count
        + _rest.entry_list().sum(entry => entry.value * units_toward(list, pool, entry.key))
      == new_count

    article = list.article(other) else continue
    if article.pool() != pool { continue }
    count = add_units(count, article, present) else fail Problem.too_many(code)
  }

  price_at(scanned, count) else fail Problem.too_large(code)
}

fn price_line(list: PriceList, counts: Map<Pool, Int>, code: Code, quantity: Quantity) -> Line {
  spec pooled = if pool_of(list, code) is some(pool) { counts.get(pool) else 0 } else { 0 }
  claim succeeds
    == (is_listed(list, code) and quantity * cost_at(list, code, pooled) <= Int.max_value())
  claim if succeeds {
    result.code == code
      and result.quantity == quantity
      and result.unit_price.units == cost_at(list, code, pooled)
      and result.amount.units == quantity * result.unit_price.units
  }

  article = list.article(code) else fail Problem.no_price(code)
  count = counts[article.pool()]
  unit_price = price_at(article, count) else fail Problem.too_large(code)
  centavos = unit_price.units.checked_mul(quantity) else fail Problem.too_large(code)
  Line {
    code,
    name: article.name,
    quantity,
    unit_price,
    is_case_price: article.product.unit_price(count) < article.product.retail,
    amount: money.Reais.units(centavos),
  }
}

pub fn make(list: PriceList, items: Items, discount: Price = 0) -> Bill {
  claim if succeeds { result.total.units == amount_due(list, items, discount) }
  claim if succeeds {
    result.total.units == result.lines.sum(line => line.amount.units) - result.discount.units
  }

  // The store never pays the shopkeeper, or gives away more than was agreed.
  claim if succeeds { result.total >= 0 and result.discount <= discount }

  claim if succeeds { result.lines.size == items.counts.size }
  claim if succeeds {
    every line in result.lines {
      line.quantity == items.count(line.code)
        and line.unit_price.units == cost(list, items, line.code)
        and line.amount.units == line.quantity * line.unit_price.units
    }
  }

  claim if succeeds {
    every code, _ in items.counts {
      any line in result.lines { line.code == code }
    }
  }

  // There's a bill whenever every product has a price, unless the total or a count is too large
  // to hold.
  claim if fails {
    total_cost(list, items) > Int.max_value() or any code, _ in items.counts {
      not is_listed(list, code) or deciding_count(list, items, code) > Int.max_value()
    }
  }

  counts = count_pools(list, items)
  var lines = List<Line>(), subtotal: Price = 0
  entries = items.counts.entry_list().sorted_by(entry => entry.key[..])
  for at, entry in entries {
    invariant subtotal.units == entries[..at].sum(done => done.value * cost(list, items, done.key))

    line = price_line(list, counts, entry.key, entry.value)
    subtotal = subtotal.checked_add(line.amount) else fail Problem.too_large(entry.key)
    lines.push(line)
  }

  taken_off = min(discount, subtotal)
  Bill { lines, discount: taken_off, total: subtotal - taken_off }
}

// The same goods cost the same, in whatever order they reached the basket.
pub proof fn same_goods_same_total(list: PriceList, a: Items, b: Items) {
  require every code: Code { a.count(code) == b.count(code) }
  claim total_cost(list, a) == total_cost(list, b)

  prove every code: Code { cost(list, a, code) == cost(list, b, code) } by {
    if pool_of(list, code) is some(pool) {
      sum_of_alike(a, b, other => units_toward(list, pool, other))
    }
  }

  sum_of_alike(a, b, code => cost(list, a, code))
}

// No product costs more in a joined basket than it did in one that went into it.
pub proof fn joining_never_costs_more(list: PriceList, part: Items, joined: Items, code: Code) {
  require joined.includes(part)
  claim cost(list, joined, code) <= cost(list, part, code)

  if pool_of(list, code) is some(pool) {
    sum_of_part(part, joined, other => units_toward(list, pool, other))
  }
}

// The shopkeeper never pays more for a joined basket than for the two that went into it.
pub proof fn joined_total_is_no_more(list: PriceList, a: Items, b: Items, joined: Items) {
  require every code: Code { joined.count(code) == a.count(code) + b.count(code) }
  claim total_cost(list, joined) <= total_cost(list, a) + total_cost(list, b)

  sum_of_joined(a, b, joined, code => cost(list, joined, code))
  part_costs_no_more(list, a, joined)
  part_costs_no_more(list, b, joined)
}

// That holds after discounts too, so long as the joined basket has both.
pub proof fn joined_amount_due_is_no_more(list: PriceList, a: Basket, b: Basket, joined: Basket) {
  require every code: Code {
    joined.items.count(code) == a.items.count(code) + b.items.count(code)
  }

  require joined.discount.units == a.discount.units + b.discount.units
  claim amount_due(list, joined.items, joined.discount)
    <= amount_due(list, a.items, a.discount) + amount_due(list, b.items, b.discount)

  joined_total_is_no_more(list, a.items, b.items, joined.items)
}

proof fn part_costs_no_more(list: PriceList, part: Items, joined: Items) {
  require joined.includes(part)
  claim part.sum(code => cost(list, joined, code)) <= total_cost(list, part)

  prove every entry in part.counts.entry_list() {
    entry.value * cost(list, joined, entry.key) <= entry.value * cost(list, part, entry.key)
  } by {
    joining_never_costs_more(list, part, joined, entry.key)
  }
}

// In any basket, a sealed case costs exactly what its units cost loose.
pub proof fn case_costs_its_units(list: PriceList, items: Items, code: Code, case: Case) {
  require is_case(list, code, case)
  claim cost(list, items, code) == case.units * cost(list, items, case.product_code)
}

pub spec fn is_case(list: PriceList, code: Code, case: Case) -> Bool {
  list.cases.get(code) == case
    and not list.products.has(code)
    and list.products.has(case.product_code)
}

// Whether it gives just the units that the list says are in those cases.
pub spec fn is_by_list(list: PriceList, unpacking: Unpacking) -> Bool {
  list.cases.get(unpacking.case_code) is some(case)
    and is_case(list, unpacking.case_code, case)
    and unpacking.product_code == case.product_code
    and unpacking.units == unpacking.cases * case.units
}

pub proof fn unpacking_keeps_total(
  list: PriceList,
  unpacking: Unpacking,
  before: Items,
  after: Items,
) {
  require is_by_list(list, unpacking)
  require every code: Code {
    after.count(code) == before.count(code) + unpacking.change(code)
  }

  claim total_cost(list, after) == total_cost(list, before)

  sealed = unpacking.case_code
  loose = unpacking.product_code
  prove every code: Code { cost(list, after, code) == cost(list, before, code) } by {
    if pool_of(list, code) is some(pool) {
      sum_after_two_changes(before, after, sealed, loose, other => units_toward(list, pool, other))
    }
  }

  case_costs_its_units(list, before, sealed, list.cases[sealed])
  sum_after_two_changes(before, after, sealed, loose, code => cost(list, before, code))
  prove after.count(sealed) - before.count(sealed) == -unpacking.cases
  prove after.count(loose) - before.count(loose) == unpacking.units
  prove after.sum(code => cost(list, before, code)) == total_cost(list, before)
}
