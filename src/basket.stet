// A basket, and the events that change it. A basket is whatever its events add up to, so a till
// that makes them and a supervisor who replays them arrive at the same one.
import ./bill { Bill }
import ./items { Code, Items, Quantity }
import ./money
import ./names { BasketId }
import ./prices { Price }
import ./refusal { Refused }

pub type Event =
  | scanned(Code, Quantity)
  | voided(Code, Quantity)
  | took_in(BasketId, Items, Price)  // Another basket's items and discount came here.
  | joined_into(BasketId)            // This is the other basket's side of that.
  | gave_up(BasketId, Items)         // These items left, to start another basket.
  | split_from(BasketId, Items)      // This is the other basket's side of that.
  | closed(Bill)
  | unpacked(Unpacking)
  | discounted(Price)  // This replaces any earlier discount.

// It records the units, so that a later price list doesn't alter them.
pub data Unpacking { case_code: Code, cases: Quantity, product_code: Code, units: Quantity }
  where case_code != product_code

// A closed basket keeps its bill, so that its receipt doesn't change with the prices.
pub type Ending = closed(Bill) | joined_into(BasketId)

pub type Basket {
  pub readonly items: Items = Items {},
  pub readonly discount: Price = 0,  // All that was agreed, even while the goods cost less.
  pub readonly ending: Ending? = none,
  pub readonly taken_in: Set<BasketId> = Set(),
  pub readonly split_off: Set<BasketId> = Set(),
}
  // Nothing changes a basket that has ended, so it can't be closed twice.
  claim every method {
    if old @ending is not none { identical(self, old self) }
  }

pub type Problem =
  | too_many_to_count(Code)
  | too_few(Code, present: Int)
  | discounts_too_large
  | has_ended

pub fn Problem.refusal(self) -> Refused {
  match self {
    :too_many_to_count(code) => refusal.too_many_to_count(code)
    :too_few(code, present) => Refused { reason: "the basket has only {present} of {code}" }
    :discounts_too_large => Refused { reason: "the two discounts are too large to add up" }
    :has_ended => Refused { reason: "the basket is finished" }
  }
}

pub fn Event.describe(self) -> Text {
  match self {
    :scanned(code, quantity) => "scanned {quantity}*{code}"
    :voided(code, quantity) => "voided {quantity}*{code}"
    :took_in(id, _, _) => "took in {id}"
    :joined_into(id) => "joined into {id}"
    :gave_up(id, _) => "split off {id}"
    :split_from(id, _) => "split from {id}"
    :closed(_) => "closed"
    :unpacked(unpacking) => "unpacked {unpacking.cases}*{unpacking.case_code}"
    :discounted(amount) => "discount {money.format(amount)}"
  }
}

pub fn Basket.new() -> Basket { Basket {} }

// How many units of a product an event brings in, or takes out if it's negative.
pub spec fn Event.change(self, had: Items, code: Code) -> Int {
  match self {
    :scanned(scanned, quantity) => if code == scanned { quantity } else { 0 }
    :voided(voided, quantity) => if code == voided { -quantity } else { 0 }
    :took_in(_, items, _) | :split_from(_, items) => items.count(code)
    :gave_up(_, items) => -items.count(code)
    :joined_into(_) => -had.count(code)
    :closed(_) | :discounted(_) => 0
    :unpacked(unpacking) => unpacking.change(code)
  }
}

pub spec fn Unpacking.change(self, code: Code) -> Int {
  if code == @case_code { -@cases } else if code == @product_code { @units } else { 0 }
}

// A basket's discount after an event, in centavos.
pub spec fn Event.discount_after(self, had: Price) -> Int {
  match self {
    :discounted(amount) => amount.units
    :took_in(_, _, more) => had.units + more.units
    else => had.units
  }
}

pub fn Basket.apply(edit self, event: Event) {
  claim if fails { identical(self, old self) }
  claim if succeeds {
    every code: Code {
      @items.count(code) == (old @items).count(code) + event.change(old @items, code)
    }
  }

  claim if succeeds { @discount.units == event.discount_after(old @discount) }
  claim if old @ending is not none { fails }
  claim if succeeds and event is :joined_into(id) { @ending == :joined_into(id) }
  claim if succeeds and event is :closed(receipt) { @ending == :closed(receipt) }

  // Recovery goes by these, so a basket is noted exactly when its items have moved.
  claim every id: BasketId {
    @taken_in.has(id)
      == ((old @taken_in).has(id) or (succeeds and event is :took_in(other, _, _) and other == id))
  }

  claim every id: BasketId {
    @split_off.has(id)
      == ((old @split_off).has(id) or (succeeds and event is :gave_up(other, _) and other == id))
  }

  // Until it ends, an event is refused only if it would take a count or the discount out of range.
  claim if fails and @ending is none {
    event.discount_after(@discount) > Int.max_value() or any code: Code {
      not 0 <= @items.count(code) + event.change(@items, code) <= Int.max_value()
    }
  }

  if @ending is not none { fail Problem.has_ended }
  match event {
    :scanned(code, quantity) => put_in(edit @items, Items.of(code, quantity))
    :voided(code, quantity) => take_out(edit @items, Items.of(code, quantity))
    :took_in(id, items, more) => {
      sum = @discount.checked_add(more) else fail Problem.discounts_too_large
      put_in(edit @items, items)
      @taken_in.add(id)
      @discount = sum
    }
    :joined_into(id) => (@items, @ending) = (Items {}, :joined_into(id))
    :gave_up(id, items) => {
      take_out(edit @items, items)
      @split_off.add(id)
    }
    :split_from(_, items) => put_in(edit @items, items)
    :closed(receipt) => @ending = :closed(receipt)
    :unpacked(unpacking) => unpack(edit @items, unpacking)
    :discounted(amount) => @discount = amount
  }
}

fn put_in(edit held: Items, more: Items) {
  if held.find_overflow(more) is some(code) { fail Problem.too_many_to_count(code) }
  held.add(more)
}

fn take_out(edit held: Items, part: Items) {
  if held.find_shortage(part) is some(code) { fail Problem.too_few(code, held.count(code)) }
  held.remove(part)
}

// Both halves are checked before either is done, so that a refusal changes nothing.
fn unpack(edit held: Items, unpacking: Unpacking) {
  cases = Items.of(unpacking.case_code, unpacking.cases)
  if held.find_shortage(cases) is some(code) { fail Problem.too_few(code, held.count(code)) }
  put_in(edit held, Items.of(unpacking.product_code, unpacking.units))
  held.remove(cases)
}
