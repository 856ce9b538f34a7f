import system { FakeDisk }

with Fs, Disk, FileInfo, FileControl = FakeDisk.new()

fn accepted(contents: Str) -> PriceList? {
  install("shop", contents) catch Refused(_) { return none }
}

table Word | spelling: Str {
  mix      | "mix"
  holds    | "holds"
  price    | "price"
  capital  | "Holds"
  other    | "supplier"
  nothing  | ""
}

table Padding | spelling: Str {
  nothing     | ""
  space       | " "
  tab         | "\t"
  form_feed   | "\u{c}"
  no_break    | "\u{a0}"
}

fn any_heading() -> Text { "{each(Word.all).spelling}{each(Padding.all).spelling}" }

test "in a list that's accepted, what any column says makes a difference" {
  top = "code;name;from;price;{any_heading()};{any_heading()}\n10;Leite;1;5"
  if accepted("{top};{each("x;", ";x")}") is some(list) { expect accepted("{top};;") != list }
}
