const header = "code;name;from;price\n"

test "every unit gets the lower price from the case quantity on" {
  list = parse_in_force(
    "{header}10;Leite 1 L;1;5,49\n20;Arroz;1;28\n10;;12;4,99\n10;Leite 1 L;144;4.5\n"
  )
  milk = list.products["10"]
  expect [1, 11, 12, 13, 143, 144].map(n => milk.unit_price(n))
    == [5.49, 5.49, 4.99, 4.99, 4.99, 4.50]
  expect list.products["20"] == Product { name: "Arroz", retail: 28 }
}

test "a list that a spreadsheet saved is read" {
  list = parse_in_force("\u{feff}name;code;from;price\r\n\"Açúcar; 1 kg\";0070;1; 4,39 \r\n")
  expect list.products["0070"] == Product { name: "Açúcar; 1 kg", retail: 4.39 }
}

fn product_refusal(rows: Str) -> Text {
  _ = parse_in_force("{header}{rows}") catch invalid { return invalid.reason }
  "accepted"
}

test "a mistake in a list is refused with its line" {
  milk = "10;Leite;1;5\n"
  expect product_refusal("") == "it has no products"
  expect product_refusal("10;Leite;1;1.500") == "line 2: a price is written like 1234,50"
  expect product_refusal("10;;1;5") == "line 2: a product's first row needs its name"
  expect product_refusal("10;Leite;12;5") == "line 2: a product's first row has to be from 1"
  expect product_refusal("{milk}10;Arroz;6;4") == "line 3: this code already has another name"
  expect product_refusal("{milk}10;;1;4")
    == "line 3: a product's rows have to be from larger and larger quantities"
  expect product_refusal("{milk}10;;12;5") == "line 3: the price has to drop as the quantity grows"
  expect product_refusal("7,891E+12;Leite;1;5") == "code: must be digits, on line 2"
  expect product_refusal("10;Leite;0;5") == "from: must be at least 1, on line 2"
  expect product_refusal("10;Leite")
    == "a row has a different number of cells than the header, on line 2"
  expect parse_in_force([0xff]) fails InvalidList { reason: "it isn't UTF-8" }
}

fn PriceList.pool_of(self, code: Code) -> prices.Pool? { (try @article(code)).pool() }

const mix_header = "code;name;from;price;mix\n"

test "products are mixed by the text in their first rows" {
  list = parse_in_force("""
    {mix_header}21;Uva;1;3;suco
    21;;6;2;
    22;Caju;1;3; suco\u{a0}
    22;;6;2;suco
    23;Manga;1;3;Suco
    24;Sal;1;3;" "
    25;Arroz;1;3;24
    """)
  expect list.pool_of("21") == :mix("suco") and list.pool_of("22") == :mix("suco")
  expect list.pool_of("23") == :mix("Suco")
  expect list.pool_of("24") == :alone("24") and list.pool_of("25") == :mix("24")
  expect list.pool_of("26") is none
}

test "a later row can't change a product's mix, or give it one" {
  first = each("", "Suco", "chá")
  expect parse_in_force("{mix_header}21;Uva;1;3;{first}\n21;;6;2;suco") fails InvalidList {
    reason: "line 3: a product's later rows have to leave its mix empty, or repeat it",
  }
}

test "cases may be above or below their product, in a list with no mix column" {
  list = parse_in_force("""
    code; holds ;name;from;price
    110; 12*010 ;Caixa; ;
    010; ;Leite;1;5
    210;2*010;Par;;
    """)
  expect list.size() == 3
  expect list.cases["110"] == Case { name: "Caixa", units: 12, product_code: "010" }
  expect list.pool_of("110") == :alone("010") and list.pool_of("210") == :alone("010")
}

// The rows start on line 3, below a product.
fn case_refusal(rows: Str) -> Text {
  _ = parse_in_force("code;name;from;price;mix;holds\n10;Leite;1;5;;\n{rows}") catch invalid {
    return invalid.reason
  }

  "accepted"
}

test "what a case holds has to be N*CODE" {
  holds =
    each("10", "1*10", "0*10", "-2*10", "*10", "2*", "2*3*10", "2,5*10", "{"9".repeat(19)}*10")
  expect case_refusal("110;Caixa;;;;{holds}")
    == "line 3: what a case holds is written as N*CODE, with N from 2 up"
}

test "a case has no from, price or mix" {
  expect case_refusal("110;Caixa;{each("1;;", ";5;", ";;suco", "1;5;")};12*10")
    == "line 3: a case's from, price and mix have to be empty"
}

test "a mistake about a case is refused with its line" {
  case = "110;Caixa;;;;12*10\n"
  expect case_refusal("110;;;;;12*10") == "line 3: a case's row needs its name"
  expect case_refusal("110;Caixa;;;;") == "from: is empty, but must be a whole number, on line 3"
  expect case_refusal("10;Caixa;;;;12*10") == "line 3: a case's code can't be on another row"
  expect case_refusal("{case}{case}") == "line 4: a case's code can't be on another row"
  expect case_refusal("{case}110;Caixa;1;50;;") == "line 4: a case's code can't be on another row"
  expect case_refusal("110;Caixa;;;;2*110") == "line 3: a case can't hold a case"
  expect case_refusal("210;Palete;;;;80*110\n{case}") == "line 3: a case can't hold a case"
  expect case_refusal("\n120;Fardo;;;;6*20\n{case}")
    == "line 4: what this case holds isn't on the list"
}

fn accepted(contents: Str) -> PriceList? {
  parse_proposed(contents) catch InvalidList(_) { return none }
}

table Word | spelling: Str {
  mix      | "mix"
  holds    | "holds"
  price    | "price"
  capital  | "Holds"
  other    | "supplier"
  nothing  | ""
}

table Padding | spelling: Str {
  nothing     | ""
  space       | " "
  tab         | "\t"
  form_feed   | "\u{c}"
  no_break    | "\u{a0}"
}

fn any_heading() -> Text { "{each(Word.all).spelling}{each(Padding.all).spelling}" }

test "in a list that's accepted, what any column says makes a difference" {
  top = "code;name;from;price;{any_heading()};{any_heading()}\n10;Leite;1;5"
  if accepted("{top};{each("x;", ";x")}") is some(list) { expect accepted("{top};;") != list }
}

test "padded headings, and empty columns with none, are accepted" {
  list = parse_proposed("\u{feff}code;;name;from;price; mix\t; ;\r\n21;;Uva;1;3,20;suco;; \r\n")
  expect list.products["21"] == Product { name: "Uva", retail: 3.20, mix: "suco" }
}

table Name  | cell: Str       | is_whole: Bool {
  plain     | `Cano`          | true
  semicolon | `"Cano; 1 m"`   | true
  doubled   | `"Cano 3/4"""`  | true
  opening   | `"Cano`         | false
  closing   | `Cano 3/4"`     | false
  two_lines | "\"Cano\n1 m\"" | false
  with_cr   | "\"Cano\r1 m\"" | false
}

test "each line of a list is priced as it reads, or the first one that can't be is named" {
  names = [each(Name.all), each(Name.all), each(Name.all)]
  ending = each("\n", "\r\n")
  var contents = "code;name;from;price{ending}"
  for at, name in names { contents.add("{at};{name.cell};1;{at + 1}{ending}") }

  if names.find_where(name => not name.is_whole) is some(at) {
    _ = parse_proposed(contents) catch invalid {
      expect invalid.reason.contains("line {at + 2}")
      return
    }
  }

  expect names.all(name => name.is_whole)
  expect parse_proposed(contents).products.map((_, product) => product.retail) == [1, 2, 3]
}

test "a case isn't read as a product under a heading that has a form feed or a line break" {
  heading = each("holds\u{c}", "\"holds\n\"")
  top = "code;name;from;price;{heading}\n10;Leite;1;5;\n"
  expect parse_in_force(top).size() == 1
  expect parse_in_force("{top}110;Caixa;1;50;12*10") fails InvalidList { .. }
  expect parse_proposed(top) fails InvalidList { .. }
}

test "a zero-width space is nothing in holds, but is text in a column with no heading" {
  expect parse_proposed("code;name;from;price;holds;\n10;Leite;1;5;\u{200b};\u{a0}").size() == 1
  expect parse_proposed("code;name;from;price;holds;\n10;Leite;1;5;;\u{200b}") fails InvalidList {
    reason: "line 2: a column with no heading has to be empty",
  }
}
