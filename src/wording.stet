// How bills and baskets are written in replies and on receipts.
import unicode
import ./bill { Bill, Line }
import ./items { Items }
import ./money
import ./price_file { PriceFile }
import ./prices { Price }
import ./refusal { Refused }

pub fn itemize(priced: Bill) -> Text {
  rows = priced.lines.map(line => cells(line))
  table = unicode.format_table(rows, [:left, :left, :right, :right, :right])
  discount = if priced.discount > 0 { "DISCOUNT R$ {money.format(priced.discount)}\n" } else { "" }
  "{table}{discount}TOTAL R$ {money.format(priced.total)}"
}

fn cells(line: Line) -> List<Text> {
  var row: List<Text> = [
    line.code,
    line.name,
    "{line.quantity} x",
    money.format(line.unit_price),
    money.format(line.amount),
  ]
  if line.is_case_price { row.push("case price") }
  row
}

// For a reply to a change that's already made, which mustn't turn into a refusal for want of a
// price.
pub fn summarize(edit prices: PriceFile, items: Items, discount: Price) -> Text {
  priced = prices.bill_for(items, discount) catch Refused(refused) {
    return "{count_products(items.counts.size)}, no total: {refused.reason}"
  }

  summarize_bill(priced)
}

pub fn summarize_bill(priced: Bill) -> Text {
  "{count_products(priced.lines.size)}, R$ {money.format(priced.total)}"
}

// It has no thousands separator, since in Brazil 2,000 reads as two.
pub fn count_products(count: Size) -> Text {
  if count == 1 { "1 product" } else { "{count} products" }
}
