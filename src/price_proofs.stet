// The rules about the order of scans, joins, cases and unpacking, with their proofs. They're about
// price_spec.stet, and hold for real bills because `bill.make` is proved to follow that.
import ./basket { Basket, Unpacking }
import ./items { Code, Items, sum_after_two_changes, sum_of_alike, sum_of_joined, sum_of_part }
import ./price_spec { amount_due, cost, is_by_list, is_case, pool_of, total_cost, units_toward }
import ./prices { Case, PriceList }

// The same goods cost the same, in whatever order they reached the basket.
pub proof fn same_goods_same_total(list: PriceList, a: Items, b: Items) {
  require every code: Code { a.count(code) == b.count(code) }
  claim total_cost(list, a) == total_cost(list, b)

  prove every code: Code { cost(list, a, code) == cost(list, b, code) } by {
    if pool_of(list, code) is some(pool) {
      sum_of_alike(a, b, other => units_toward(list, pool, other))
    }
  }

  sum_of_alike(a, b, code => cost(list, a, code))
}

// The shopkeeper never pays more for a joined basket than for the two that went into it.
pub proof fn joining_never_costs_more(list: PriceList, a: Basket, b: Basket, joined: Basket) {
  require every code: Code {
    joined.items.count(code) == a.items.count(code) + b.items.count(code)
  }

  require joined.discount.units == a.discount.units + b.discount.units
  claim amount_due(list, joined.items, joined.discount)
    <= amount_due(list, a.items, a.discount) + amount_due(list, b.items, b.discount)

  joined_goods_cost_no_more(list, a.items, b.items, joined.items)
}

// The same, before any discount.
proof fn joined_goods_cost_no_more(list: PriceList, a: Items, b: Items, joined: Items) {
  require every code: Code { joined.count(code) == a.count(code) + b.count(code) }
  claim total_cost(list, joined) <= total_cost(list, a) + total_cost(list, b)

  sum_of_joined(a, b, joined, code => cost(list, joined, code))
  part_costs_no_more(list, a, joined)
  part_costs_no_more(list, b, joined)
}

proof fn part_costs_no_more(list: PriceList, part: Items, joined: Items) {
  require joined.includes(part)
  claim part.sum(code => cost(list, joined, code)) <= total_cost(list, part)

  prove every entry in part.counts.entry_list() {
    entry.value * cost(list, joined, entry.key) <= entry.value * cost(list, part, entry.key)
  } by {
    joined_product_costs_no_more(list, part, joined, entry.key)
  }
}

// No product costs more in a joined basket than it did in one that went into it.
proof fn joined_product_costs_no_more(list: PriceList, part: Items, joined: Items, code: Code) {
  require joined.includes(part)
  claim cost(list, joined, code) <= cost(list, part, code)

  if pool_of(list, code) is some(pool) {
    sum_of_part(part, joined, other => units_toward(list, pool, other))
  }
}

// In any basket, a sealed case costs exactly what its units cost loose.
pub proof fn case_costs_its_units(list: PriceList, items: Items, code: Code, case: Case) {
  require is_case(list, code, case)
  claim cost(list, items, code) == case.units * cost(list, items, case.product_code)
}

pub proof fn unpacking_keeps_total(
  list: PriceList,
  unpacking: Unpacking,
  before: Items,
  after: Items,
) {
  require is_by_list(list, unpacking)
  require every code: Code {
    after.count(code) == before.count(code) + unpacking.change(code)
  }

  claim total_cost(list, after) == total_cost(list, before)

  sealed = unpacking.case_code
  loose = unpacking.product_code
  prove every code: Code { cost(list, after, code) == cost(list, before, code) } by {
    if pool_of(list, code) is some(pool) {
      sum_after_two_changes(before, after, sealed, loose, other => units_toward(list, pool, other))
    }
  }

  case_costs_its_units(list, before, sealed, list.cases[sealed])
  sum_after_two_changes(before, after, sealed, loose, code => cost(list, before, code))
  prove after.count(sealed) - before.count(sealed) == -unpacking.cases
  prove after.count(loose) - before.count(loose) == unpacking.units
  prove after.sum(code => cost(list, before, code)) == total_cost(list, before)
}
