import system { FakeDisk }

with Fs, Disk, FileInfo, FileControl = FakeDisk.new()

fn accepted(contents: Str) -> PriceList? {
  install("shop", contents) catch Refused(_) { return none }
}

table Word | spelling: Str {
  mix      | "mix"
  holds    | "holds"
  price    | "price"
  capital  | "Holds"
  other    | "supplier"
  nothing  | ""
}

table Padding | spelling: Str {
  nothing     | ""
  space       | " "
  tab         | "\t"
  form_feed   | "\u{c}"
  no_break    | "\u{a0}"
}

fn any_heading() -> Text { "{each(Word.all).spelling}{each(Padding.all).spelling}" }

test "in a list that's accepted, what any column says makes a difference" {
  top = "code;name;from;price;{any_heading()};{any_heading()}\n10;Leite;1;5"
  if accepted("{top};{each("x;", ";x")}") is some(list) { expect accepted("{top};;") != list }
}

test "padded headings, and empty columns with none, are accepted" {
  list = install("shop", "\u{feff}code;;name;from;price; mix\t; ;\r\n21;;Uva;1;3,20;suco;; \r\n")
  expect list.products["21"] == prices.Product { name: "Uva", retail: 3.20, mix: "suco" }
}
