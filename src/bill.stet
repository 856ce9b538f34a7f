// Works out a basket's itemized total, as price_spec.stet defines it. Every bill is made afresh
// from the counts, the price list and the discount.
import json { Json }
import ./items { Code, Items, Quantity }
import ./money
import ./price_spec {
  amount_due, cost, cost_at, deciding_count, is_listed, pool_count, pool_of, total_cost, units_in,
  units_toward,
}
import ./prices { Article, Pool, Price, PriceList }
import ./refusal { Refused }

pub data Line {
  code: Code,
  name: Text,
  quantity: Quantity,
  unit_price: Price,
  is_case_price: Bool,
  amount: Price,
}

// `discount` is what came off, which may be less than was agreed. `total` is what's left to pay.
pub data Bill { lines: List<Line>, discount: Price = 0, total: Price }

pub Bill is Json { omits_defaults = true }

pub type Problem =
  | no_price(Code)
  | too_many_to_count(Code)  // A scan would take a count of units out of range.
  | too_many_to_price(Code)  // A price, a total or a count that they depend on is out of range.

pub fn Problem.refusal(self) -> Refused {
  match self {
    :no_price(code) => refusal.unlisted(code)
    :too_many_to_count(code) => refusal.too_many_to_count(code)
    :too_many_to_price(code) => Refused { reason: "there are too many of {code} to add up" }
  }
}

// Adds the units in `quantity` of an article to a count. Returns none if that's too many to hold.
fn add_units(count: Int, article: Article, quantity: Quantity) -> Int? {
  count.checked_add(try quantity.checked_mul(article.units))
}

// What one of an article costs at a count. Returns none if that's too much to hold.
fn price_at(article: Article, count: Int) -> Price? {
  money.Reais.units(try article.product.unit_price(count).units.checked_mul(article.units))
}

// Counts every pool in one pass. Goods that have left the list count toward nothing.
fn count_pools(list: PriceList, items: Items) -> Map<Pool, Int> {
  claim if succeeds {
    every pool: Pool { (result.get(pool) else 0) == pool_count(list, items, pool) }
  }

  claim if fails {
    any code, _ in items.counts { deciding_count(list, items, code) > Int.max_value() }
  }

  var counts = Map<Pool, Int>()
  for code, quantity in items.counts {
    invariant every counted: Pool {
      (counts.get(counted) else 0)
          + _rest.entry_list().sum(entry => entry.value * units_toward(list, counted, entry.key))
        == pool_count(list, items, counted)
    }

    article = list.article(code) else continue
    pool = article.pool()
    counts[pool] = add_units(counts.get(pool) else 0, article, quantity)
      else fail Problem.too_many_to_price(code)
  }

  counts
}

// What one of `code` will cost, once `quantity` more of it are in the basket.
pub fn price_after_scan(list: PriceList, items: Items, code: Code, quantity: Quantity) -> Price {
  spec new_count = deciding_count(list, items, code) + quantity * units_in(list, code)
  claim if succeeds { result.units == cost_at(list, code, new_count) }

  // Nothing else in the basket can stop a scan.
  claim succeeds
    == (is_listed(list, code)
      and new_count <= Int.max_value()
      and cost_at(list, code, new_count) <= Int.max_value())

  scanned = list.article(code) else fail Problem.no_price(code)
  pool = scanned.pool()
  var count = add_units(0, scanned, quantity) else fail Problem.too_many_to_count(code)
  for other, present in items.counts {
    invariant count
        + _rest.entry_list().sum(entry => entry.value * units_toward(list, pool, entry.key))
      == new_count

    article = list.article(other) else continue
    if article.pool() != pool { continue }
    count = add_units(count, article, present) else fail Problem.too_many_to_count(code)
  }

  price_at(scanned, count) else fail Problem.too_many_to_price(code)
}

fn price_line(list: PriceList, counts: Map<Pool, Int>, code: Code, quantity: Quantity) -> Line {
  spec pooled = if pool_of(list, code) is some(pool) { counts.get(pool) else 0 } else { 0 }
  claim succeeds
    == (is_listed(list, code) and quantity * cost_at(list, code, pooled) <= Int.max_value())
  claim if succeeds {
    result.code == code
      and result.quantity == quantity
      and result.unit_price.units == cost_at(list, code, pooled)
      and result.amount.units == quantity * result.unit_price.units
  }

  article = list.article(code) else fail Problem.no_price(code)
  count = counts[article.pool()]
  unit_price = price_at(article, count) else fail Problem.too_many_to_price(code)
  centavos = unit_price.units.checked_mul(quantity) else fail Problem.too_many_to_price(code)
  Line {
    code,
    name: article.name,
    quantity,
    unit_price,
    is_case_price: article.product.unit_price(count) < article.product.retail,
    amount: money.Reais.units(centavos),
  }
}

pub fn make(list: PriceList, items: Items, discount: Price = 0) -> Bill {
  claim if succeeds { result.total.units == amount_due(list, items, discount) }
  claim if succeeds {
    result.total.units == result.lines.sum(line => line.amount.units) - result.discount.units
  }

  // The store never pays the shopkeeper, or gives away more than was agreed.
  claim if succeeds { result.total >= 0 and result.discount <= discount }

  claim if succeeds { result.lines.size == items.counts.size }
  claim if succeeds {
    every line in result.lines {
      line.quantity == items.count(line.code)
        and line.unit_price.units == cost(list, items, line.code)
        and line.amount.units == line.quantity * line.unit_price.units
    }
  }

  claim if succeeds {
    every code, _ in items.counts {
      any line in result.lines { line.code == code }
    }
  }

  // There's a bill whenever every product has a price, unless the total or a count is too large
  // to hold.
  claim if fails {
    total_cost(list, items) > Int.max_value() or any code, _ in items.counts {
      not is_listed(list, code) or deciding_count(list, items, code) > Int.max_value()
    }
  }

  counts = count_pools(list, items)
  var lines = List<Line>(), subtotal: Price = 0
  entries = items.counts.entry_list().sorted_by(entry => entry.key[..])
  for at, entry in entries {
    invariant subtotal.units == entries[..at].sum(done => done.value * cost(list, items, done.key))

    line = price_line(list, counts, entry.key, entry.value)
    subtotal = subtotal.checked_add(line.amount) else fail Problem.too_many_to_price(entry.key)
    lines.push(line)
  }

  taken_off = min(discount, subtotal)
  Bill { lines, discount: taken_off, total: subtotal - taken_off }
}
