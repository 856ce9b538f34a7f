// The price list in the shared folder, which every till reads.
import io
import ./basket { Unpacking }
import ./bill { Bill }
import ./items { Code, Items, Quantity }
import ./price_spec { is_by_list, total_cost }
import ./prices { Price, PriceList }
import ./refusal { Refused }
import ./store { Store }

pub type PriceFile {
  path: Path,
  contents: List<u8>? = none,
  pub readonly list: PriceList = PriceList {},
}
  // The parsed list is never out of step with the bytes that it's remembered for.
  claim if @contents is some(contents) { is_list_in(contents, @list) }

pub spec fn is_list_in(contents: [u8], list: PriceList) -> Bool {
  prices.parse(contents) returns parsed and identical(parsed, list)
}

pub fn PriceFile.in_store(store: Store) -> PriceFile { PriceFile { path: store.prices_path() } }

// The file is read every time, or a till that had been on for longer would charge older prices than
// its neighbor. Only the parsing is saved.
fn PriceFile.refresh(edit self) {
  claim if succeeds {
    last io.read(path, _) returned contents and path == @path and is_list_in(contents, @list)
  }

  contents = io.read(@path)
  if @contents != contents {
    @list = prices.parse(contents) catch invalid { fail invalid.refusal() }
    @contents = contents
  }
}

pub fn PriceFile.name_of(edit self, code: Code) -> Text {
  @refresh()
  (@list.article(code) else fail unlisted(code)).name
}

fn unlisted(code: Code) -> Refused { bill.Problem.no_price(code).refusal() }

// It goes by the list that was last read, so that one list decides all of a scan.
pub fn PriceFile.price_after_scan(self, items: Items, code: Code, quantity: Quantity) -> Price {
  bill.price_after_scan(@list, items, code, quantity) catch problem { fail problem.refusal() }
}

// What that many of a basket's cases turn into, by the list that the file holds now.
pub fn PriceFile.unpacking(edit self, items: Items, code: Code, cases: Quantity) -> Unpacking {
  claim if succeeds {
    result.case_code == code and result.cases == cases and is_by_list(@list, result)
  }

  claim if succeeds {
    last io.read(path, _) returned contents and path == @path and is_list_in(contents, @list)
  }

  @refresh()
  case = @list.article(code) else fail unlisted(code)
  if @list.products.has(code) { fail Refused { reason: "{code} isn't a sealed case" } }

  // The basket checks this too, but a shortage has to be reported ahead of an overflow.
  if items.count(code) < cases {
    fail basket.Problem.too_few(code, items.count(code)).refusal()
  }

  units = cases.checked_mul(case.units) else fail refusal.too_many_to_count(case.product_code)
  Unpacking { case_code: code, cases, product_code: case.product_code, units }
}

pub fn PriceFile.bill_for(edit self, items: Items, discount: Price) -> Bill {
  // The bill is for these items and this discount, at the prices that the file holds now.
  claim if succeeds {
    any io.read(path, _) returned contents {
      any bill.make(list, billed, agreed) returned made {
        path == @path
          and is_list_in(contents, list)
          and identical(billed, items)
          and agreed == discount
          and made == result
      }
    }
  }

  // All of the discount comes off, or what the goods cost if that's less.
  claim if succeeds {
    result.discount.units == min(discount.units, total_cost(@list, items))
  }

  claim if succeeds {
    result.lines.sum(line => line.amount.units) == total_cost(@list, items)
  }

  @refresh()
  bill.make(@list, items, discount) catch bill.Problem(problem) { fail problem.refusal() }
}
