// The store's price list, and the rule for prices that drop at case quantities.
import ./items { Code, Quantity }
import ./money { Reais }

pub type Price = Reais where it >= 0

// What every unit costs once a basket has `from` or more that count toward it.
pub data Tier { from: Quantity, price: Price }

pub data Product { name: Text, retail: Price, tiers: List<Tier> = [], mix: Text? = none }

// A sealed case has a code of its own, and no price but that of its units.
pub data Case { name: Text, units: CaseSize, product_code: Code }
pub type CaseSize = Int where it >= 2

pub data PriceList { products: Map<Code, Product> = Map(), cases: Map<Code, Case> = Map() }

// What a code stands for: one loose unit of a product, or a sealed case of it.
pub data Article { name: Str, units: Quantity, product_code: read Code, product: read Product }

// The products whose units are counted together.
pub type Pool = mix(Text) | alone(Code)

pub fn PriceList.size(self) -> Size { @products.size + @cases.size }

// Returns none for a code that isn't on the list.
pub fn PriceList.article(self, code: Code) -> Article? {
  if @products.get(code) is some(product) {
    return Article { name: product.name, units: 1, product_code: code, product }
  }

  case = try @cases.get(code)
  product = try @products.get(case.product_code)
  Article { name: case.name, units: case.units, product_code: case.product_code, product }
}

pub fn Article.pool(self) -> Pool {
  if @product.mix is some(mix) { :mix(mix) } else { :alone(@product_code) }
}

pub fn Product.unit_price(self, quantity: Int) -> Price {
  // It's the lowest price that the quantity has earned.
  claim result <= @retail
  claim every tier in @tiers {
    if tier.from <= quantity { result <= tier.price }
  }

  claim result == @retail or any tier in @tiers { tier.from <= quantity and result == tier.price }

  var lowest = @retail
  for tier in @tiers {
    if tier.from <= quantity and tier.price < lowest { lowest = tier.price }
  }

  lowest
}
