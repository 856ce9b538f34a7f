// How many units there are of each product. It doesn't record when or where they were scanned, so
// neither can affect a price.
import json { Json }

// A barcode, or a store's own number for a product. Leading zeros count.
pub type Code = Text where is_code(it), "must be digits"
pub type Quantity = Int where it >= 1

pub data Items is Json { counts: Map<Code, Quantity> = Map() }

pub fn is_code(text: Str) -> Bool { not text.is_empty() and text.bytes.all(b => b.is_digit()) }

pub fn Items.of(code: Code, quantity: Quantity) -> Items {
  claim every other: Code {
    result.count(other) == if other == code { quantity } else { 0 }
  }

  var items = Items {}
  items.counts[code] = quantity
  items
}

pub fn Items.count(self, code: Code) -> Int { @counts.get(code) else 0 }

// Returns a product whose count would overflow if `more` were added.
pub fn Items.find_overflow(self, more: Items) -> Code? {
  claim match result {
    some(code) => @count(code) + more.count(code) > Int.max_value()
    none => @has_room_for(more)
  }

  for code, quantity in more.counts {
    if @count(code) > Int.max_value() - quantity { return code }
  }

  none
}

// Returns a product that `wanted` has more of than there is here.
pub fn Items.find_shortage(self, wanted: Items) -> Code? {
  claim match result {
    some(code) => @count(code) < wanted.count(code)
    none => @includes(wanted)
  }

  for code, quantity in wanted.counts {
    if @count(code) < quantity { return code }
  }

  none
}

pub spec fn Items.has_room_for(self, more: Items) -> Bool {
  every code: Code { @count(code) + more.count(code) <= Int.max_value() }
}

pub spec fn Items.includes(self, part: Items) -> Bool {
  every code: Code { part.count(code) <= @count(code) }
}

pub fn Items.add(edit self, more: Items) {
  proved require @has_room_for(more)
  claim every code: Code { @count(code) == (old self).count(code) + more.count(code) }

  for code, quantity in more.counts { @counts[code] = @count(code) + quantity }
}

pub fn Items.remove(edit self, part: Items) {
  proved require @includes(part)
  claim every code: Code { @count(code) == (old self).count(code) - part.count(code) }

  for code, quantity in part.counts {
    left = @count(code) - quantity
    if left == 0 { @counts.swap_remove(code) } else { @counts[code] = left }
  }
}

// Adds up something that each one of a code has, such as its cost.
pub spec fn Items.sum(self, per_one: fn(Code) -> Int) -> Int {
  @counts.entry_list().sum(entry => entry.value * per_one(entry.key))
}

pub proof fn sum_of_joined(a: Items, b: Items, joined: Items, per_one: fn(Code) -> Int) {
  require every code: Code { joined.count(code) == a.count(code) + b.count(code) }
  claim joined.sum(per_one) == a.sum(per_one) + b.sum(per_one)

  sum_by_codes(a, joined, per_one)
  sum_by_codes(b, joined, per_one)
  prove every entry in joined.counts.entry_list() {
    entry.value * per_one(entry.key)
      == a.count(entry.key) * per_one(entry.key) + b.count(entry.key) * per_one(entry.key)
  }
}

pub proof fn sum_of_part(part: Items, whole: Items, per_one: fn(Code) -> Int) {
  require whole.includes(part), every code: Code { per_one(code) >= 0 }
  claim part.sum(per_one) <= whole.sum(per_one)

  sum_by_codes(part, whole, per_one)
}

// A sum can be taken over the codes of any basket that has all of these.
proof fn sum_by_codes(items: Items, wider: Items, per_one: fn(Code) -> Int) {
  require wider.includes(items)
  claim items.sum(per_one)
    == wider.counts.entry_list().sum(entry => items.count(entry.key) * per_one(entry.key))

  // Both sides add up a table with a cell for each pair of entries, which is 0 unless they match.
  sum_by_rows_or_columns(
    items.counts.entry_list(),
    wider.counts.entry_list(),
    (entry, other) => if entry.key == other.key { entry.value * per_one(entry.key) } else { 0 },
    entry => entry.value * per_one(entry.key),
    other => items.count(other.key) * per_one(other.key),
  )
}

// Two baskets have the same sum if they only differ in codes that add nothing to it.
pub proof fn sum_of_alike(a: Items, b: Items, per_one: fn(Code) -> Int) {
  require every code: Code { per_one(code) == 0 or a.count(code) == b.count(code) }
  claim a.sum(per_one) == b.sum(per_one)

  sum_by_rows_or_columns(
    a.counts.entry_list(),
    b.counts.entry_list(),
    (entry, other) => if entry.key == other.key { entry.value * per_one(entry.key) } else { 0 },
    entry => entry.value * per_one(entry.key),
    other => other.value * per_one(other.key),
  )
}

pub proof fn sum_after_two_changes(
  before: Items,
  after: Items,
  first: Code,
  second: Code,
  per_one: fn(Code) -> Int,
) {
  require first != second
  require every code: Code {
    code == first or code == second or after.count(code) == before.count(code)
  }

  claim after.sum(per_one) - before.sum(per_one)
    == (after.count(first) - before.count(first)) * per_one(first)
      + (after.count(second) - before.count(second)) * per_one(second)

  sum_apart(before, first, second, per_one)
  sum_apart(after, first, second, per_one)
  sum_of_alike(before, after, code => if code == first or code == second {
    0
  } else {
    per_one(code)
  })
}

proof fn sum_apart(items: Items, first: Code, second: Code, per_one: fn(Code) -> Int) {
  require first != second
  claim items.sum(per_one)
    == items.count(first) * per_one(first)
      + items.count(second) * per_one(second)
      + items.sum(code => if code == first or code == second { 0 } else { per_one(code) })

  sum_of_one(items, first, per_one)
  sum_of_one(items, second, per_one)
}

proof fn sum_of_one(items: Items, only: Code, per_one: fn(Code) -> Int) {
  claim items.sum(code => if code == only { per_one(code) } else { 0 })
    == items.count(only) * per_one(only)
}
