// How many units there are of each product. It doesn't record when or where they were scanned, so
// neither can affect a price.
import json { Json }

// A barcode, or a store's own number for a product. Leading zeros count.
pub type Code = Text where is_code(it), "must be digits"
pub type Quantity = Int where it >= 1

pub data Items is Json { counts: Map<Code, Quantity> = Map() }

pub fn is_code(text: Str) -> Bool { not text.is_empty() and text.bytes.all(b => b.is_digit()) }

pub fn Items.of(code: Code, quantity: Quantity) -> Items {
  claim every other: Code {
    result.count(other) == if other == code { quantity } else { 0 }
  }

  var items = Items {}
  items.counts[code] = quantity
  items
}

pub fn Items.count(self, code: Code) -> Int { @counts.get(code) else 0 }

// Returns a product whose count would overflow if `more` were added.
pub fn Items.find_overflow(self, more: Items) -> Code? {
  claim match result {
    some(code) => @count(code) + more.count(code) > Int.max_value()
    none => @has_room_for(more)
  }

  for code, quantity in more.counts {
    if @count(code) > Int.max_value() - quantity { return code }
  }

  none
}

// Returns a product that `wanted` has more of than there is here.
pub fn Items.find_shortage(self, wanted: Items) -> Code? {
  claim match result {
    some(code) => @count(code) < wanted.count(code)
    none => @includes(wanted)
  }

  for code, quantity in wanted.counts {
    if @count(code) < quantity { return code }
  }

  none
}

pub spec fn Items.has_room_for(self, more: Items) -> Bool {
  every code: Code { @count(code) + more.count(code) <= Int.max_value() }
}

pub spec fn Items.includes(self, part: Items) -> Bool {
  every code: Code { part.count(code) <= @count(code) }
}

pub fn Items.add(edit self, more: Items) {
  proved require @has_room_for(more)
  claim every code: Code { @count(code) == (old self).count(code) + more.count(code) }

  for code, quantity in more.counts { @counts[code] = @count(code) + quantity }
}

pub fn Items.remove(edit self, part: Items) {
  proved require @includes(part)
  claim every code: Code { @count(code) == (old self).count(code) - part.count(code) }

  for code, quantity in part.counts {
    left = @count(code) - quantity
    if left == 0 { @counts.swap_remove(code) } else { @counts[code] = left }
  }
}
