// Takes several steps in a row with a crash in each, and compares every basket with a model.
import sim { Sim }
import server/scenarios { power_loss }
import ./mishaps {
  distinct_kill_points, kill_before, most_file_operations, recover_all, shown_counts,
  shown_discount,
}
import ./shop { baskets, till, till_after, with_shop }

with scenarios

data Cart { milk: Int = 0, salt: Int = 0, discount: Int = 0, is_closed: Bool = false }

// Every basket that has items or could get some, and every closed one, by id.
data Model { carts: Map<Text, Cart> }

type Action = scan | void | park | join(id: Text) | split | close | discount(centavos: Int)

// The till is killed before this file operation, or after its reply if there aren't that many.
data Crash { operation: Int, cuts_power: Bool }

fn Action.line(self) -> Text {
  match self {
    :scan => "30"
    :void => "void 10"
    :park => "park"
    :join(id) => "join {id}"
    :split => "split 2*10"
    :close => "close"
    :discount(centavos) => "discount 0,{centavos.zero_pad(2)}"
  }
}

fn park_two_carts() -> Model {
  _ = till("1", "new, 5*10, 30")
  _ = till("2", "new, 7*10")
  Model { carts: Map.of_pairs([("1-1", Cart { milk: 5, salt: 1 }), ("2-1", Cart { milk: 7 })]) }
}

fn Model.open_ids(self) -> List<Text> {
  @carts.keys().filter(id => not @carts[id].is_closed).sorted()
}

fn Model.after(self, id: Str, action: Action, new_id: Str) -> Model {
  var carts = copy @carts
  match action {
    :scan => carts[id].salt += 1
    :void => carts[id].milk -= 1
    :park => {}
    :join(other) => {
      carts[id].milk += @carts[other].milk
      carts[id].salt += @carts[other].salt
      carts[id].discount += @carts[other].discount
      carts.swap_remove(other)
    }
    :split => {
      carts[id].milk -= 2
      carts[new_id] = Cart { milk: 2 }
    }
    :close => carts[id].is_closed = true
    :discount(centavos) => carts[id].discount = centavos
  }

  Model { carts }
}

fn Cart.is_empty(self) -> Bool { @milk == 0 and @salt == 0 }

// These discounts add up to less than any product costs, so only an empty basket hides one.
fn Model.as_shown(self) -> Model {
  var carts = copy @carts
  for id, cart in @carts {
    if cart.is_empty() { carts[id].discount = 0 }
  }

  Model { carts }
}

// What the program shows of these baskets, and of any others that it lists.
fn observe(known: [Text]) -> Model {
  var ids = Set.of(known), carts = Map<Text, Cart>()
  for line in baskets("list").stdout.lines() { ids.add(line.cut(' ').0) }
  for id in ids {
    shown = baskets("show {id}")
    expect shown.exit_code == 0
    if shown.stdout.contains("was joined") { continue }
    counts = shown_counts(shown.stdout)
    carts[id] = Cart {
      milk: counts.get("10") else 0,
      salt: counts.get("30") else 0,
      discount: shown_discount(shown.stdout),
      is_closed: shown.stdout.contains("is closed"),
    }
  }

  Model { carts }
}

// Returns true if the kill came before the reply.
fn interrupt(id: Str, action: Action, operation: Int) -> Bool {
  kill_before(operation, till_after("1", "resume {id}"), action.line())
}

// Takes a step in a basket, crashes and recovers. Returns true if the step was taken, which it has
// to be whole or not at all.
fn Model.attempt(edit self, id: Str, action: Action, crash: Crash) -> Bool {
  was_interrupted = interrupt(id, action, crash.operation)
  if crash.operation == most_file_operations { expect not was_interrupted }
  if crash.cuts_power { power_loss() }
  recover_all()

  found = observe(@carts.keys())
  if was_interrupted and found == @as_shown() { return false }
  new_id = found.carts.keys().first_where(other => not @carts.has(other)) else ""
  self = @after(id, action, new_id)
  expect found == @as_shown()
  true
}

// A crash for each disk that a kill can leave, when this is the first step in basket 1-1, and one
// that comes after the reply.
fn crashes_in(action: Action) -> List<Crash> {
  operations = distinct_kill_points("a first {action}", operation => {
    _ = park_two_carts()
    interrupt("1-1", action, operation)
  })

  (operations + [most_file_operations]).flat_map(
    operation => [false, true].map(cuts_power => Crash { operation, cuts_power })
  )
}

// Pays for everything at once, which costs the same whatever has happened to the baskets.
fn Model.check_out(self) {
  [first, ..] = @open_ids() else panic("the goods are in some basket")
  joins = @open_ids()[1..].map(id => "join {id}, ").join("")
  _ = till("3", "resume {first}, {joins}close 62,03")
}

test "a join or a split that's undone is tried again, with a crash in each" {
  set_time_limit(300s)
  action = each(Action.join("2-1"), Action.split)
  (first, second) = (each(crashes_in(action)), each(crashes_in(action)))
  with_shop(() => {
    var model = park_two_carts()
    if model.attempt("1-1", action, first) { return }
    _ = model.attempt("1-1", action, second)
    model.check_out()
  })
}

test "a split is joined back either way round, with a crash in each" {
  set_time_limit(300s)
  (first, second) = (each(crashes_in(:split)), each(crashes_in(:join("2-1"))))
  with_shop(() => {
    var model = park_two_carts()
    if not model.attempt("1-1", :split, first) { return }
    (target, source) = each(("1-1", "1-2"), ("1-2", "1-1"))
    _ = model.attempt(target, :join(source), second)
    model.check_out()
  })
}

type Verb = scan | void | park | join | split | close | discount

// The baskets are chosen by their positions among those that are open.
data Turn { verb: Verb, basket: u8, other: u8, cuts_power: Bool }
type Turns = List<Turn> where it.size <= 10

// Returns none if the till would refuse it.
fn Model.action_for(self, id: Str, turn: Turn) -> Action? {
  others = @open_ids().filter(other => other != id)
  match turn.verb {
    :scan => :scan
    :void if @carts[id].milk >= 1 => :void
    :park => :park
    :join if not others.is_empty() => :join(others[Int(turn.other) % others.size])
    :split if @carts[id].milk >= 2 => :split
    :close if not others.is_empty() => :close
    :discount if not @carts[id].is_empty() => :discount(Int(turn.other) % 20)
    else => none
  }
}

test "any steps, with a crash in each, leave every item in exactly one basket" (turns: Turns) {
  set_time_limit(300s)
  with_shop(() => {
    var model = park_two_carts()
    for turn in turns {
      ids = model.open_ids()
      id = ids[Int(turn.basket) % ids.size]
      action = model.action_for(id, turn) else continue
      operation = 1 + Sim.below(most_file_operations)
      _ = model.attempt(id, action, Crash { operation, cuts_power: turn.cuts_power })
    }

    power_loss()
    recover_all()
    expect observe(model.carts.keys()) == model.as_shown()
  })
}
