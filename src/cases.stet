// Decides what sealed cases turn into when they're unpacked.
import ./basket { Unpacking }
import ./items { Code, Items, Quantity }
import ./price_spec { is_by_list }
import ./prices { PriceList }
import ./refusal { Refused }

pub fn plan_unpacking(list: PriceList, items: Items, code: Code, cases: Quantity) -> Unpacking {
  claim if succeeds {
    result.case_code == code and result.cases == cases and is_by_list(list, result)
  }

  case = list.article(code) else fail refusal.unlisted(code)
  if list.products.has(code) { fail Refused { reason: "{code} isn't a sealed case" } }

  // The basket checks this too, but a shortage has to be reported ahead of an overflow.
  if items.count(code) < cases {
    fail basket.Problem.too_few(code, items.count(code)).refusal()
  }

  units = cases.checked_mul(case.units) else fail refusal.too_many_to_count(case.product_code)
  Unpacking { case_code: code, cases, product_code: case.product_code, units }
}
