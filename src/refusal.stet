// A request that was turned down, and changed nothing. A till carries on after one of these, but
// stops at an `io.Error`, after which it can't know what the disk holds.
pub data Refused { reason: Text }
