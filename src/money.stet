// Amounts in reais, written the Brazilian way.

pub type Reais = Decimal(2)

// Reads 5, 5,49 or 5.49. An amount with a thousands separator, such as 1.500, isn't read, since it
// could be taken for one and a half.
pub fn parse(text: Str) -> Reais? {
  plain = text.replace(",", ".")
  (whole, fraction) = plain.cut('.')
  if not is_digits(whole) { return none }
  if fraction is some(centavos) and (not is_digits(centavos) or centavos.size > 2) { return none }
  Reais.read(plain)
}

fn is_digits(text: Str) -> Bool { not text.is_empty() and text.bytes.all(b => b.is_digit()) }

// Writes an amount as 1.234,50.
pub fn format(amount: Reais) -> Text {
  require amount >= 0

  whole = (amount.units / 100).with_commas().replace(",", ".")
  "{whole},{(amount.units % 100).zero_pad(2)}"
}

expect format(0.05) == "0,05"
expect format(1234567.50) == "1.234.567,50"
expect parse("5") == 5.00 and parse("5,4") == 5.40 and parse("5.49") == 5.49

test "an amount that could be misread is refused" {
  text = each("", "1.500", "1.234,50", "5,", ",5", "-1", "+1", "1e2", "99999999999999999999")
  expect parse(text) is none
}
