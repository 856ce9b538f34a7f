// Works out a basket's itemized total. Every bill is made afresh from the counts and the price
// list.
import json { Json }
import unicode
import ./items { Code, Items, Quantity }
import ./money
import ./prices { Price, PriceList }

pub data Line {
  code: Code,
  name: Text,
  quantity: Quantity,
  unit_price: Price,
  is_case_price: Bool,
  amount: Price,
}

pub data Bill is Json { lines: List<Line>, total: Price }

pub type Problem = no_price(Code) | too_large(Code)

pub fn Problem.message(self) -> Text {
  match self {
    :no_price(code) => "{code} isn't on the price list"
    :too_large(code) => "there are too many of {code} to add up"
  }
}

// What that many units cost, in centavos.
pub spec fn cost(list: PriceList, code: Code, quantity: Int) -> Int {
  product = list.products.get(code) else return 0
  quantity * product.unit_price(quantity).units
}

pub spec fn total_cost(list: PriceList, items: Items) -> Int {
  items.counts.entry_list().sum(entry => cost(list, entry.key, entry.value))
}

pub fn price_line(list: PriceList, code: Code, quantity: Quantity) -> Line {
  claim succeeds == (list.products.has(code) and cost(list, code, quantity) <= Int.max_value())
  claim if succeeds {
    result.code == code
      and result.quantity == quantity
      and result.amount.units == cost(list, code, quantity)
      and result.amount.units == quantity * result.unit_price.units
  }

  product = list.products.get(code) else fail Problem.no_price(code)
  unit_price = product.unit_price(quantity)
  centavos = unit_price.units.checked_mul(quantity) else fail Problem.too_large(code)
  Line {
    code,
    name: product.name,
    quantity,
    unit_price,
    is_case_price: unit_price < product.retail,
    amount: money.Reais.units(centavos),
  }
}

pub fn make(list: PriceList, items: Items) -> Bill {
  claim if succeeds { result.total.units == total_cost(list, items) }
  claim if succeeds {
    result.total.units == result.lines.sum(line => line.amount.units)
  }

  claim if succeeds { result.lines.size == items.counts.size }
  claim if succeeds {
    every line in result.lines {
      line.quantity == items.count(line.code)
        and line.amount.units == cost(list, line.code, line.quantity)
        and line.amount.units == line.quantity * line.unit_price.units
    }
  }

  claim if succeeds {
    every code, _ in items.counts {
      any line in result.lines { line.code == code }
    }
  }

  // There's a bill whenever every product has a price, unless the total is too large to hold.
  claim if fails {
    total_cost(list, items) > Int.max_value()
      or any code, _ in items.counts { not list.products.has(code) }
  }

  var lines = List<Line>(), total: Price = 0
  entries = items.counts.entry_list().sorted_by(entry => entry.key[..])
  for at, entry in entries {
    invariant total.units == entries[..at].sum(done => cost(list, done.key, done.value))

    line = price_line(list, entry.key, entry.value)
    total = total.checked_add(line.amount) else fail Problem.too_large(entry.key)
    lines.push(line)
  }

  Bill { lines, total }
}

// The same goods cost the same, in whatever order they reached the basket.
pub proof fn same_goods_same_total(list: PriceList, a: Items, b: Items) {
  require every code: Code { a.count(code) == b.count(code) }
  claim total_cost(list, a) == total_cost(list, b)

  permutation_of_equal_maps(a.counts, b.counts)
}

// No product costs more in one basket than it did in two.
pub proof fn joining_never_costs_more(list: PriceList, code: Code, a: Quantity, b: Quantity) {
  require a + b <= Int.max_value()
  claim cost(list, code, a + b) <= cost(list, code, a) + cost(list, code, b)
}

// The shopkeeper never pays more for a joined basket than for the two that went into it.
pub proof fn joined_total_is_no_more(list: PriceList, a: Items, b: Items, joined: Items) {
  require every code: Code { joined.count(code) == a.count(code) + b.count(code) }
  claim total_cost(list, joined) <= total_cost(list, a) + total_cost(list, b)

  entries = joined.counts.entry_list()
  total_by_codes(list, a, joined)
  total_by_codes(list, b, joined)
  prove every entry in entries {
    cost(list, entry.key, entry.value)
      <= cost(list, entry.key, a.count(entry.key)) + cost(list, entry.key, b.count(entry.key))
  } by {
    if a.count(entry.key) >= 1 and b.count(entry.key) >= 1 {
      joining_never_costs_more(list, entry.key, a.count(entry.key), b.count(entry.key))
    }
  }
}

// A total can be added up over the products of any basket that has all of its own.
proof fn total_by_codes(list: PriceList, items: Items, wider: Items) {
  require wider.includes(items)
  claim total_cost(list, items)
    == wider.counts.entry_list().sum(entry => cost(list, entry.key, items.count(entry.key)))

  // Both sides add up a table with a cell for each pair of entries, which is 0 unless they match.
  sum_by_rows_or_columns(
    items.counts.entry_list(),
    wider.counts.entry_list(),
    (entry, other) => if entry.key == other.key { cost(list, entry.key, entry.value) } else { 0 },
    entry => cost(list, entry.key, entry.value),
    other => cost(list, other.key, items.count(other.key)),
  )
}

pub fn Bill.itemize(self) -> Text {
  rows = @lines.map(line => line.cells())
  table = unicode.format_table(rows, [:left, :left, :right, :right, :right])
  "{table}TOTAL R$ {money.format(@total)}"
}

fn Line.cells(self) -> List<Text> {
  var cells: List<Text> = [
    @code,
    @name,
    "{@quantity} x",
    money.format(@unit_price),
    money.format(@amount),
  ]
  if @is_case_price { cells.push("case price") }
  cells
}
