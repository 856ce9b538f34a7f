// Follows the price list that's in force in the shared folder.
import io
import ./bill { Bill }
import ./items { Items }
import ./price_csv
import ./price_spec { total_cost }
import ./prices { Price, PriceList }
import ./store { Store }

pub type PriceFile {
  path: Path,
  contents: List<u8>? = none,
  pub readonly list: PriceList = PriceList {},
}
  // The parsed list is never out of step with the bytes that it's remembered for.
  claim if @contents is some(contents) { is_list_in(contents, @list) }

pub spec fn is_list_in(contents: [u8], list: PriceList) -> Bool {
  price_csv.parse_in_force(contents) returns parsed and identical(parsed, list)
}

pub fn PriceFile.in_store(store: Store) -> PriceFile { PriceFile { path: store.prices_path() } }

// Whether the call that claims this has read the file, and found this list in it.
pub spec fn PriceFile.has_just_read(self, list: PriceList) -> Bool {
  last io.read(path, _) returned contents and path == @path and is_list_in(contents, list)
}

// Brings `list` up to date. Each request that needs prices has to do this, or a till that had been
// on for longer would charge older prices than its neighbor. Only the parsing is saved.
pub fn PriceFile.reread(edit self) {
  claim if succeeds { @has_just_read(@list) }

  contents = io.read(@path)
  if @contents != contents {
    @list = price_csv.parse_in_force(contents) catch invalid { fail invalid.refusal() }
    @contents = contents
  }
}

pub fn PriceFile.bill_for(edit self, items: Items, discount: Price) -> Bill {
  // The bill is for these items and this discount, at the prices that the file holds now.
  claim if succeeds {
    any io.read(path, _) returned contents {
      any bill.make(list, billed, agreed) returned made {
        path == @path
          and is_list_in(contents, list)
          and identical(billed, items)
          and agreed == discount
          and made == result
      }
    }
  }

  // All of the discount comes off, or what the goods cost if that's less.
  claim if succeeds {
    result.discount.units == min(discount.units, total_cost(@list, items))
  }

  claim if succeeds {
    result.lines.sum(line => line.amount.units) == total_cost(@list, items)
  }

  @reread()
  bill.make(@list, items, discount) catch bill.Problem(problem) { fail problem.refusal() }
}
