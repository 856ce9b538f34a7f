import server/scenarios { check_all_or_nothing, read_file, write_file }
import ./shop { baskets, price_list, put_in_force, refused, with_shop }

with scenarios

test "whatever fails, the prices are the old ones or the new ones" {
  with_shop(() => {
    write_file("new.csv", "code;name;from;price\n10;Leite;1;6\n")
    check_all_or_nothing("--store shop prices new.csv")
  })
}

test "a wrong command line exits with 2, and a file that can't be read with 3" {
  with_shop(() => {
    expect baskets("sell").exit_code == 2
    expect baskets("prices missing.csv").exit_code == 3
  })
}

fn check_list_is_refused(list: Str, reason: Str) {
  with_shop(() => {
    expect put_in_force(list) == refused("the price list can't be used: {reason}")
    expect read_file("shop/prices.csv") == price_list
  })
}

test "a list with a mistake leaves the old prices in force" {
  check_list_is_refused(
    "code;name;from;price\n10;Leite;1;five\n",
    "line 2: a price is written like 1234,50",
  )
}

fn unknown(column: Str) -> Text {
  "the column \"{column}\" isn't one of code, name, from, price, mix, holds"
}

test "a list with a misspelled column is refused" {
  check_list_is_refused(
    "code;name;from;price;Mix\n21;Uva;1;3,20;suco\n21;;6;2,90;\n",
    unknown("Mix"),
  )
}

test "a list with text in a column that has no heading is refused" {
  check_list_is_refused(
    "code;name;from;price;\n21;Uva;1;3,20;\n22;Caju;1;3,50;suco\n",
    "line 3: a column with no heading has to be empty",
  )
}

test "the first unknown column is named, even if another is missing or repeated" {
  check_list_is_refused("name; Code ;from;price;note;note\nSal;30;1;2;;\n", unknown("Code"))
}

test "a column can't be repeated with other spaces around it" {
  check_list_is_refused(
    "code;name;from;price;holds; holds\n10;Leite;1;5;;\n110;Caixa;1;5;;12*10\n",
    "two columns have the same name, on line 1",
  )
}

fn broken_at(line: Int) -> Text {
  "line {line}: a cell can't have a line break in it; look for a stray quote"
}

test "a list whose stray quote would swallow rows is refused" {
  check_list_is_refused(
    "code;name;from;price\n10;\"Cano;1;3\n10;;3;2\n20;Cano 3/4\";1;30\n",
    broken_at(2),
  )
}

test "a line break is named where its row begins, even in a heading or after blank lines" {
  check_list_is_refused("\ncode;name;from;price;\"mix\n\"\n10;Sal;1;3;\n", broken_at(2))
  check_list_is_refused("code;name;from;price\n\n\n10;\"Cano;1;3\n20;\"Sal\";1;2\n", broken_at(4))
}

test "a bad quote isn't taken for a line break in the row above" {
  top = "code;name;from;price\n10;Sal;1;3\n\n"
  check_list_is_refused("{top}20;\"Cano;1;3\n30;Uva;1;3\n", "a quote isn't closed, on line 4")
}
