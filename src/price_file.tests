import system { FakeDisk }

with Fs, Disk, FileInfo, FileControl = FakeDisk.new()

fn accepted(contents: Str) -> PriceList? {
  install("shop", contents) catch Refused(_) { return none }
}

table Word | spelling: Str {
  mix      | "mix"
  holds    | "holds"
  price    | "price"
  capital  | "Holds"
  other    | "supplier"
  nothing  | ""
}

table Padding | spelling: Str {
  nothing     | ""
  space       | " "
  tab         | "\t"
  form_feed   | "\u{c}"
  no_break    | "\u{a0}"
}

fn any_heading() -> Text { "{each(Word.all).spelling}{each(Padding.all).spelling}" }

test "in a list that's accepted, what any column says makes a difference" {
  top = "code;name;from;price;{any_heading()};{any_heading()}\n10;Leite;1;5"
  if accepted("{top};{each("x;", ";x")}") is some(list) { expect accepted("{top};;") != list }
}

test "padded headings, and empty columns with none, are accepted" {
  list = install("shop", "\u{feff}code;;name;from;price; mix\t; ;\r\n21;;Uva;1;3,20;suco;; \r\n")
  expect list.products["21"] == prices.Product { name: "Uva", retail: 3.20, mix: "suco" }
}

table Name  | cell: Str       | is_whole: Bool {
  plain     | `Cano`          | true
  semicolon | `"Cano; 1 m"`   | true
  doubled   | `"Cano 3/4"""`  | true
  opening   | `"Cano`         | false
  closing   | `Cano 3/4"`     | false
  two_lines | "\"Cano\n1 m\"" | false
  with_cr   | "\"Cano\r1 m\"" | false
}

test "each line of a list is priced as it reads, or the first one that can't be is named" {
  names = [each(Name.all), each(Name.all), each(Name.all)]
  ending = each("\n", "\r\n")
  var contents = "code;name;from;price{ending}"
  for at, name in names { contents.add("{at};{name.cell};1;{at + 1}{ending}") }

  if names.find_where(name => not name.is_whole) is some(at) {
    _ = install("shop", contents) catch Refused(refused) {
      expect refused.reason.contains("line {at + 2}")
      return
    }
  }

  expect names.all(name => name.is_whole)
  expect install("shop", contents).products.map((_, product) => product.retail) == [1, 2, 3]
}
