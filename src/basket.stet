// A basket, and the events that change it. A basket is whatever its events add up to, so a till
// that makes them and a supervisor who replays them arrive at the same one.
import json { Json }
import ./bill { Bill }
import ./items { Code, Items, Quantity }

pub type Event = scanned(Code, Quantity) | voided(Code, Quantity) | closed(Bill)

pub Event is Json { is_saved = true }

// A closed basket keeps its bill, so that its receipt doesn't change with the prices.
pub type Ending = closed(Bill)

pub type Basket { pub readonly items: Items = Items {}, pub readonly ending: Ending? = none }
  // Nothing changes a basket that has ended, so it can't be closed twice.
  claim every method {
    if old @ending is not none { identical(self, old self) }
  }

pub type Refusal = too_many(Code) | too_few(Code, present: Int) | has_ended

pub fn Refusal.message(self) -> Text {
  match self {
    :too_many(code) => "that's too many of {code} to count"
    :too_few(code, present) => "the basket has only {present} of {code}"
    :has_ended => "the basket is finished"
  }
}

pub fn Event.describe(self) -> Text {
  match self {
    :scanned(code, quantity) => "scanned {quantity}*{code}"
    :voided(code, quantity) => "voided {quantity}*{code}"
    :closed(_) => "closed"
  }
}

pub fn Basket.new() -> Basket { Basket {} }

// How many units of a product an event brings in, or takes out if it's negative.
pub spec fn Event.change(self, code: Code) -> Int {
  match self {
    :scanned(scanned, quantity) => if code == scanned { quantity } else { 0 }
    :voided(voided, quantity) => if code == voided { -quantity } else { 0 }
    :closed(_) => 0
  }
}

pub fn Basket.apply(edit self, event: Event) {
  claim if fails { identical(self, old self) }
  claim if succeeds {
    every code: Code {
      @items.count(code) == (old @items).count(code) + event.change(code)
    }
  }

  claim if old @ending is not none { fails }
  claim if succeeds and event is :closed(receipt) { @ending == :closed(receipt) }

  // Until then, an event is refused only if it would take a count out of range.
  claim if fails and @ending is none {
    any code: Code {
      not 0 <= @items.count(code) + event.change(code) <= Int.max_value()
    }
  }

  if @ending is not none { fail Refusal.has_ended }
  match event {
    :scanned(code, quantity) => put_in(edit @items, Items.of(code, quantity))
    :voided(code, quantity) => take_out(edit @items, Items.of(code, quantity))
    :closed(receipt) => @ending = :closed(receipt)
  }
}

fn put_in(edit held: Items, more: Items) {
  if held.find_overflow(more) is some(code) { fail Refusal.too_many(code) }
  held.add(more)
}

fn take_out(edit held: Items, part: Items) {
  if held.find_shortage(part) is some(code) { fail Refusal.too_few(code, held.count(code)) }
  held.remove(part)
}
