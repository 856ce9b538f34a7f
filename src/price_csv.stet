// Reads a price list from a CSV file with the columns code;name;from;price, and perhaps mix and
// holds. Each product has a row from 1 unit, and then a row for each larger quantity at which its
// price drops. Each case has one row, which says what it holds.
import csv
import unicode
import ./items { Code, Quantity }
import ./money
import ./prices { Case, PriceList, Product, Tier }
import ./refusal { Refused }

pub data InvalidList { reason: Text }

pub fn InvalidList.refusal(self) -> Refused {
  Refused { reason: "the price list can't be used: {@reason}" }
}

data Row { code: Code, name: Text, from: Quantity, price: Text, mix: Text = "" }
Row is csv.Csv

data CaseRow { code: Code, name: Text, from: Text, price: Text, mix: Text = "", holds: Text }
CaseRow is csv.Csv

const row_options = csv.RecordOptions { trim_cells: true, allow_missing: ["mix"] }

const columns: List<Text> = ["code", "name", "from", "price", "mix", "holds"]
const padding = ascii_set(" \t")  // This is all that `trim_cells` takes off a heading.

// Reads a list that a supervisor wants to put in force.
pub fn parse_proposed(contents: [u8]) -> PriceList {
  check_layout(text_of(contents)) catch csv.ParseError(_) {}  // `parse_in_force` stops there too.
  parse_in_force(contents)
}

// Reads the list that's in force. It mustn't refuse one that an older version accepted, since the
// tills can't sell without it. So a new check belongs in `parse_proposed`.
pub fn parse_in_force(contents: [u8]) -> PriceList {
  text = text_of(contents)
  var list = PriceList {}, case_lines = Map<Code, Size>()
  {
    var rows = csv.named_reader(text, ';')
    holds_column = rows.names.find_where(name => is_holds_heading(name))
    while rows.next() {
      {
        if holds_column is some(column) and makes_a_case(rows.row[column]) {
          row = rows.decode<CaseRow>(row_options)
          add_case(edit list, row)
          case_lines[row.code] = rows.line
        } else {
          add_price(edit list, rows.decode<Row>(row_options))
        }
      } catch Mistake(mistake) {
        fail mistake.on_line(rows.line)
      }
    }
  } catch e {
    match e {
      InvalidList(invalid) => fail invalid
      else => fail InvalidList { reason: "{e}" }
    }
  }

  // A case's product may be below it, so this waits for the last row.
  for code, case in list.cases {
    if list.cases.has(case.product_code) { fail Mistake.holds_case.on_line(case_lines[code]) }
    if not list.products.has(case.product_code) {
      fail Mistake.holds_unknown.on_line(case_lines[code])
    }
  }

  if list.products.is_empty() { fail InvalidList { reason: "it has no products" } }
  list
}

fn text_of(contents: [u8]) -> Str {
  contents.utf8() else fail InvalidList { reason: "it isn't UTF-8" }
}

// This trims more than `padding`, namely line breaks and form feeds too. Cases can't be decoded
// under such a heading, so the list is refused. Otherwise they could be sold as products.
fn is_holds_heading(heading: Str) -> Bool { heading.trim() == "holds" }

// Unlike `is_only_spaces`, this counts zero-width characters as blank. A list in force may have one
// in a product's `holds`, and would be refused if that made the row a case.
fn makes_a_case(holds: Str) -> Bool { not holds.is_blank() }

// Refuses a list if `parse_in_force` would pass over part of it.
fn check_layout(text: Str) {
  var rows = csv.reader(text, ';')
  if not next_line(edit rows) { return }
  headings = rows.row.map(cell => copy cell.trim_chars(padding))
  check_headings(headings.filter(heading => not is_only_spaces(heading)), rows.line)

  while next_line(edit rows) {
    for column, cell in rows.row {
      has_no_heading = headings.get(column) is some(heading) and is_only_spaces(heading)
      if has_no_heading and not is_only_spaces(cell) { fail Mistake.no_heading.on_line(rows.line) }
    }
  }
}

// Reads a row, which has to be all on one line. A stray quote takes in every line up to the next
// quote, and the reader may then fail there, far from the mistake.
fn next_line(edit rows: csv.Reader) -> Bool {
  has_row = rows.next() catch error {
    if error.line > rows.line { fail Mistake.line_break.on_line(rows.line) }
    fail error
  }

  if has_row and rows.row.any(cell => cell.has('\n') or cell.has('\r')) {
    fail Mistake.line_break.on_line(rows.line)
  }

  has_row
}

fn check_headings(headings: [Text], line: Size) {
  if headings.first_where(heading => not columns.has(heading)) is some(unknown) {
    fail InvalidList { reason: "the column \"{unknown}\" isn't one of {columns.join(", ")}" }
  }

  if Set.of(headings).size < headings.size {
    fail InvalidList { reason: "two columns have the same name, on line {line}" }
  }
}

// A no-break space counts as a space here, as it does around a mix, but a zero-width one doesn't.
fn is_only_spaces(cell: Str) -> Bool { unicode.trim(cell).is_empty() }

table Mistake   | message: Str {
  no_heading    | "a column with no heading has to be empty"
  line_break    | "a cell can't have a line break in it; look for a stray quote"
  bad_price     | "a price is written like 1234,50"
  no_name       | "a product's first row needs its name"
  no_retail     | "a product's first row has to be from 1"
  other_name    | "this code already has another name"
  other_mix     | "a product's later rows have to leave its mix empty, or repeat it"
  out_of_order  | "a product's rows have to be from larger and larger quantities"
  does_not_drop | "the price has to drop as the quantity grows"
  bad_holds     | "what a case holds is written as N*CODE, with N from 2 up"
  no_case_name  | "a case's row needs its name"
  priced_case   | "a case's from, price and mix have to be empty"
  shared_code   | "a case's code can't be on another row"
  holds_case    | "a case can't hold a case"
  holds_unknown | "what this case holds isn't on the list"
}

fn Mistake.on_line(self, line: Size) -> InvalidList {
  InvalidList { reason: "line {line}: {@message}" }
}

fn add_price(edit list: PriceList, row: Row) {
  if list.cases.has(row.code) { fail Mistake.shared_code }
  price = money.parse(row.price) else fail Mistake.bad_price
  mix_name = unicode.trim(row.mix)
  mix: Text? = if mix_name.is_empty() { none } else { mix_name }
  edit product = list.products.get(row.code) else {
    if row.name.is_empty() { fail Mistake.no_name }
    if row.from != 1 { fail Mistake.no_retail }
    list.products[row.code] = Product { name: row.name, retail: price, mix }
    return
  }

  previous = product.tiers.last() else Tier { from: 1, price: product.retail }
  if not row.name.is_empty() and row.name != product.name { fail Mistake.other_name }
  if mix is not none and mix != product.mix { fail Mistake.other_mix }
  if row.from <= previous.from { fail Mistake.out_of_order }
  if price >= previous.price { fail Mistake.does_not_drop }
  product.tiers.push(Tier { from: row.from, price })
}

fn add_case(edit list: PriceList, row: CaseRow) {
  if list.products.has(row.code) or list.cases.has(row.code) { fail Mistake.shared_code }
  if row.name.is_empty() { fail Mistake.no_case_name }
  if not (row.from.is_empty() and row.price.is_empty() and is_only_spaces(row.mix)) {
    fail Mistake.priced_case
  }

  (count, some(code)) = row.holds.cut('*') else fail Mistake.bad_holds
  number = count.parse_digits(10) else fail Mistake.bad_holds
  if number < 2 or not items.is_code(code) { fail Mistake.bad_holds }
  list.cases[row.code] = Case { name: row.name, units: number, product_code: code }
}
