// Kills tills, cuts the power and breaks the disk in the middle of each command, and of recovery.
import server/scenarios { HostProcess, power_loss }
import ./mishaps {
  distinct_kill_points, is_confirmed, kill_before, most_file_operations, recover_all, shown_counts,
  shown_discount, stop,
}
import ./shop { baskets, idle_till, milk_and_salt, till, till_after, with_prices, with_shop }

with scenarios

// Till 1 has basket 1-1 in hand, and 2-1 is parked. These are the lines that filled each.
table Setup | in_hand: Str       | parked: Str           | holdings: Str {
  plain     | "5*10, 30"         | "7*10"                | "1-1: 5*10 1*30; 2-1: 7*10;"
  cases     | "5*10, 3*110"      | "7*10"                | "1-1: 5*10 3*110; 2-1: 7*10;"
  haggled   | "5*10, discount 1" | "7*10, discount 0,20" | "1-1: 5*10 -100; 2-1: 7*10 -20;"
}

fn Setup.start(self) -> HostProcess {
  _ = till("2", "new, {@parked}")
  till_after("1", "new, {@in_hand}")
}

// A line to type at till 1, and the holdings once it's done.
table Step      | setup: Setup | line: Str       | done: Str {
  scan          | :plain       | "2*10"          | "1-1: 7*10 1*30; 2-1: 7*10;"
  void          | :plain       | "void 30"       | "1-1: 5*10; 2-1: 7*10;"
  park          | :plain       | "park"          | "1-1: 5*10 1*30; 2-1: 7*10;"
  join          | :plain       | "join 2-1"      | "1-1: 12*10 1*30;"
  split         | :plain       | "split 2*10 30" | "1-1: 3*10; 1-2: 2*10 1*30; 2-1: 7*10;"
  close         | :plain       | "close"         | "1-1+: 5*10 1*30; 2-1: 7*10;"
  unpack        | :cases       | "unpack 2*110"  | "1-1: 29*10 1*110; 2-1: 7*10;"
  new_discount  | :haggled     | "discount 4,18" | "1-1: 5*10 -418; 2-1: 7*10 -20;"
  no_discount   | :haggled     | "discount 0"    | "1-1: 5*10; 2-1: 7*10 -20;"
  haggled_join  | :haggled     | "join 2-1"      | "1-1: 12*10 -120;"
  haggled_split | :haggled     | "split 2*10"    | "1-1: 3*10 -100; 1-2: 2*10; 2-1: 7*10 -20;"
  haggled_close | :haggled     | "close 26,45"   | "1-1+: 5*10 -100; 2-1: 7*10 -20;"
}

// What's in each basket, and its discount in centavos. A + marks a closed basket.
fn holdings() -> Text {
  var found = List<Text>()
  for id in ["1-1", "1-2", "2-1"] {
    shown = baskets("show {id}")
    if shown.stderr.contains("there's no basket") or shown.stdout.contains("was joined") {
      continue
    }

    expect shown.exit_code == 0
    var counts = shown_counts(shown.stdout).map((code, count) => "{count}*{code}")
    discount = shown_discount(shown.stdout)
    if discount > 0 { counts.push("-{discount}") }
    found.push(
      "{id}{if shown.stdout.contains("is closed") { "+" } else { "" }}: {counts.join(" ")};"
    )
  }

  found.join(" ")
}

// Recovers, and checks that a step was taken whole or not at all, and that this lasts.
fn check_outcome(step: Step, was_confirmed: Bool) {
  recover_all()
  outcome = holdings()
  expect outcome == step.done or (outcome == step.setup.holdings and not was_confirmed)

  power_loss()
  recover_all()
  expect holdings() == outcome
}

test "whatever fails during a command, it's taken whole or not at all" {
  set_time_limit(300s)
  step = each(Step.all)
  with_prices(milk_and_salt, () => {
    process = step.setup.start()
    was_confirmed = simulate(() => is_confirmed(process, step.line))
    stop(process)
    if each(false, true) { power_loss() }
    check_outcome(step, was_confirmed)
  })
}

test "whatever fails while a basket is started or resumed, none is lost" {
  with_shop(() => {
    stop(Setup.plain.start())
    line = each("new", "resume 2-1")
    process = idle_till("1")
    was_confirmed = simulate(() => is_confirmed(process, line))
    stop(process)
    recover_all()

    untouched = Setup.plain.holdings
    expected = if line == "new" { untouched.replace("2-1", "1-2: ; 2-1") } else { copy untouched }
    expect holdings() == expected or (holdings() == untouched and not was_confirmed)
  })
}

fn kill_during(step: Step, operation: Int) -> Bool {
  kill_before(operation, step.setup.start(), step.line)
}

test "a till is killed before each of its file operations" {
  set_time_limit(300s)
  (step, operation) = (each(Step.all), each(1..=most_file_operations))
  with_prices(milk_and_salt, () => {
    was_killed = kill_during(step, operation)
    if operation == 1 { expect was_killed }
    if operation == most_file_operations { expect not was_killed }
    if each(false, true) { power_loss() }
    check_outcome(step, not was_killed)
  })
}

test "whatever fails during recovery, it can be run again" {
  set_time_limit(300s)
  step = each(Step.join, Step.split, Step.close)
  operation = each(distinct_kill_points(step.name, point => kill_during(step, point)))
  with_shop(() => {
    expect kill_during(step, operation)
    _ = simulate(() => baskets("recover 1-1"))
    check_outcome(step, was_confirmed: false)
  })
}
