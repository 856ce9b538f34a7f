import ./items { Code }

// A request that was turned down, and changed nothing. A till carries on after one of these, but
// stops at an `io.Error`, after which it can't know what the disk holds.
pub data Refused { reason: Text }

pub fn unlisted(code: Code) -> Refused { Refused { reason: "{code} isn't on the price list" } }

pub fn too_many_to_count(code: Code) -> Refused {
  Refused { reason: "that's too many of {code} to count" }
}
