// The store's price list, and the rule for prices that drop at case quantities.
import csv
import unicode
import ./items { Code, Quantity }
import ./money { Reais }

pub type Price = Reais where it >= 0

// What every unit costs once a basket has `from` or more that count toward it.
pub data Tier { from: Quantity, price: Price }

pub data Product { name: Text, retail: Price, tiers: List<Tier> = [], mix: Text? = none }
pub data PriceList { products: Map<Code, Product> = Map() }

// The products whose units are counted together.
pub type Pool = mix(Text) | alone(Code)

pub data InvalidList { reason: Text }

// Returns none for a code that isn't on the list.
pub fn PriceList.pool(self, code: Code) -> Pool? {
  product = try @products.get(code)
  if product.mix is some(mix) { :mix(mix) } else { :alone(code) }
}

pub fn Product.unit_price(self, quantity: Int) -> Price {
  // It's the lowest price that the quantity has earned.
  claim result <= @retail
  claim every tier in @tiers {
    if tier.from <= quantity { result <= tier.price }
  }

  claim result == @retail or any tier in @tiers { tier.from <= quantity and result == tier.price }

  var lowest = @retail
  for tier in @tiers {
    if tier.from <= quantity and tier.price < lowest { lowest = tier.price }
  }

  lowest
}

data Row { code: Code, name: Text, from: Quantity, price: Text, mix: Text = "" }
Row is csv.Csv

const row_options = csv.RecordOptions { trim_cells: true, allow_missing: ["mix"] }

// Reads a list with the columns code;name;from;price, and perhaps mix. Each product has a row from
// 1 unit, and then a row for each larger quantity at which its price drops.
pub fn parse(contents: [u8]) -> PriceList {
  text = contents.utf8() else fail InvalidList { reason: "it isn't UTF-8" }
  var list = PriceList {}
  {
    var rows = csv.named_reader(text, ';')
    while rows.next() {
      list.add(rows.decode<Row>(row_options)) catch Mistake(mistake) {
        fail InvalidList { reason: "line {rows.line}: {mistake.message}" }
      }
    }
  } catch e {
    match e {
      InvalidList(invalid) => fail invalid
      else => fail InvalidList { reason: "{e}" }
    }
  }

  if list.products.is_empty() { fail InvalidList { reason: "it has no products" } }
  list
}

table Mistake   | message: Str {
  bad_price     | "a price is written like 1234,50"
  no_name       | "a product's first row needs its name"
  no_retail     | "a product's first row has to be from 1"
  other_name    | "this code already has another name"
  other_mix     | "a product's later rows have to leave its mix empty, or repeat it"
  out_of_order  | "a product's rows have to be from larger and larger quantities"
  does_not_drop | "the price has to drop as the quantity grows"
}

fn PriceList.add(edit self, row: Row) {
  price = money.parse(row.price) else fail Mistake.bad_price
  mix_name = unicode.trim(row.mix)
  mix: Text? = if mix_name.is_empty() { none } else { mix_name }
  edit product = @products.get(row.code) else {
    if row.name.is_empty() { fail Mistake.no_name }
    if row.from != 1 { fail Mistake.no_retail }
    @products[row.code] = Product { name: row.name, retail: price, mix }
    return
  }

  previous = product.tiers.last() else Tier { from: 1, price: product.retail }
  if not row.name.is_empty() and row.name != product.name { fail Mistake.other_name }
  if mix is not none and mix != product.mix { fail Mistake.other_mix }
  if row.from <= previous.from { fail Mistake.out_of_order }
  if price >= previous.price { fail Mistake.does_not_drop }
  product.tiers.push(Tier { from: row.from, price })
}
