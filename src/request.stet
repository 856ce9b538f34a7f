// What an operator types at a till, or a scanner types for them.
import ./items { Code, Items, Quantity }
import ./money { Reais }
import ./names { BasketId }
import ./prices { Price }
import ./refusal { Refused }

pub type Request =
  | new
  | scan(Code, Quantity)
  | void(Code, Quantity)
  | unpack(Code, Quantity)
  | discount(Price)
  | total
  | park
  | resume(BasketId)
  | join(BasketId)
  | split(Items)
  | close(paid: Reais?)
  | help

pub const help = """
  new                  start a basket
  [N*]CODE             scan one unit, or N
  void [N*]CODE        take back a scan
  unpack [N*]CODE      turn one sealed case, or N, into loose units
  discount AMOUNT      take that much off this basket, in place of any earlier discount
  total                show the itemized total
  park                 leave the basket for any till
  resume BASKET        claim a parked basket
  join BASKET          move all of a parked basket into this one
  split [N*]CODE ...   move these items to a new basket, and park that
  close [AMOUNT]       finish the sale, but with AMOUNT only if that's the total
  """

pub fn parse(line: Str) -> Request {
  words = line.words().list()
  match words {
    ["new"] => :new
    ["void", word] => {
      (code, quantity) = parse_units(word)
      :void(code, quantity)
    }
    ["unpack", word] => {
      (code, quantity) = parse_units(word)
      :unpack(code, quantity)
    }
    ["discount", amount] => :discount(parse_amount(amount))
    ["total"] => :total
    ["park"] => :park
    ["resume", id] => :resume(parse_id(id))
    ["join", id] => :join(parse_id(id))
    ["split", _, ..] => :split(parse_items(words[1..]))
    ["close"] => :close(none)
    ["close", amount] => :close(parse_amount(amount))
    ["help"] => :help
    [word] if word.get(0) is some('0'..='9') => {
      (code, quantity) = parse_units(word)
      :scan(code, quantity)
    }
    else => fail Refused { reason: "that isn't a command; type help" }
  }
}

fn parse_id(word: Str) -> BasketId {
  names.parse_id(word) else fail Refused { reason: "a basket is written like 3-17" }
}

fn parse_amount(word: Str) -> Price {
  money.parse(word) else fail Refused { reason: "an amount is written like 1234,50" }
}

fn parse_items(words: [Str]) -> Items {
  var all = Items {}
  for word in words {
    (code, quantity) = parse_units(word)
    more = Items.of(code, quantity)
    if all.find_overflow(more) is not none { fail refusal.too_many_to_count(code) }

    all.add(more)
  }

  all
}

fn parse_units(word: Str) -> (Code, Quantity) {
  (count, code) = if word.cut('*') is (before, some(after)) { (before, after) } else { ("1", word) }
  if items.is_code(code) and count.to_int() is some(quantity) and quantity >= 1 {
    return (code, quantity)
  }

  fail Refused { reason: "items are written as CODE or N*CODE, with N from 1 up" }
}

expect parse("007") == :scan("007", 1)
expect parse("  void  12*007 ") == :void("007", 12)
expect parse("unpack 2*110") == :unpack("110", 2)

test "a malformed line is refused" {
  line = each(
    "0*10",
    "12*",
    "2*3*10",
    "10 20",
    "1,5*10",
    "void -1*10",
    "void",
    "unpack",
    "unpack 0*110",
    "unpack 110 122",
    "discount",
    "discount -1",
    "discount 10%",
    "discount 4 18",
    "new 1",
    "milk",
    "split",
    "split 10 {Int.max_value()}*10",
    "resume ../1-1",
  )
  expect parse(line) fails Refused { .. }
}
