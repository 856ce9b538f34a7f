// Kills tills, cuts the power and breaks the disk in the middle of each command, and of recovery.
import server/scenarios { HostProcess, power_loss }
import ./mishaps {
  distinct_kill_points, is_confirmed, kill_before, most_file_operations, recover_all, shown_counts,
  shown_discount, stop,
}
import ./shop { baskets, idle_till, put_in_force, till, till_after, with_shop }

with scenarios

// What's in each basket once everything has been recovered. A + stands for a closed basket.
const untouched = "1-1: 5 of 10, 1 of 30; 2-1: 7 of 10;"

table Step | line: Str       | done: Str {
  scan     | "2*10"          | "1-1: 7 of 10, 1 of 30; 2-1: 7 of 10;"
  void     | "void 30"       | "1-1: 5 of 10; 2-1: 7 of 10;"
  park     | "park"          | untouched
  join     | "join 2-1"      | "1-1: 12 of 10, 1 of 30;"
  split    | "split 2*10 30" | "1-1: 3 of 10; 1-2: 2 of 10, 1 of 30; 2-1: 7 of 10;"
  close    | "close"         | "1-1+: 5 of 10, 1 of 30; 2-1: 7 of 10;"
}

// Till 1 has basket 1-1, and 2-1 is parked.
fn open_for_business() -> HostProcess {
  _ = till("2", "new, 7*10")
  till_after("1", "new, 5*10, 30")
}

fn holdings() -> Text {
  var found = List<Text>()
  for id in ["1-1", "1-2", "2-1"] {
    shown = baskets("show {id}")
    if shown.stderr.contains("there's no basket") or shown.stdout.contains("was joined") {
      continue
    }

    expect shown.exit_code == 0
    var counts = shown_counts(shown.stdout).map((code, count) => "{count} of {code}")
    discount = shown_discount(shown.stdout)
    if discount > 0 { counts.push("less {discount}") }
    found.push(
      "{id}{if shown.stdout.contains("is closed") { "+" } else { "" }}: {counts.join(", ")};"
    )
  }

  found.join(" ")
}

// Recovers, and checks that a step was taken whole or not at all, and that this lasts.
fn check_either(before: Str, done: Str, was_confirmed: Bool) {
  recover_all()
  outcome = holdings()
  expect outcome == done or (outcome == before and not was_confirmed)

  power_loss()
  recover_all()
  expect holdings() == outcome
}

fn check_outcome(step: Step, was_confirmed: Bool) {
  check_either(untouched, step.done, was_confirmed)
}

test "whatever fails during a command, it's taken whole or not at all" {
  set_time_limit(300s)
  step = each(Step.all)
  with_shop(() => {
    process = open_for_business()
    was_confirmed = simulate(() => is_confirmed(process, step.line))
    stop(process)
    check_outcome(step, was_confirmed)
  })
}

test "whatever fails while a basket is started or resumed, none is lost" {
  with_shop(() => {
    stop(open_for_business())
    line = each("new", "resume 2-1")
    process = idle_till("1")
    was_confirmed = simulate(() => is_confirmed(process, line))
    stop(process)
    recover_all()

    expected = if line == "new" { untouched.replace("2-1", "1-2: ; 2-1") } else { copy untouched }
    expect holdings() == expected or (holdings() == untouched and not was_confirmed)
  })
}

fn kill_during(step: Step, operation: Int) -> Bool {
  kill_before(operation, open_for_business(), step.line)
}

test "a till is killed before each of its file operations" {
  set_time_limit(300s)
  (step, operation) = (each(Step.all), each(1..=most_file_operations))
  with_shop(() => {
    was_killed = kill_during(step, operation)
    if operation == 1 { expect was_killed }
    if operation == most_file_operations { expect not was_killed }
    if each(false, true) { power_loss() }
    check_outcome(step, not was_killed)
  })
}

test "whatever fails during recovery, it can be run again" {
  set_time_limit(300s)
  step = each(Step.join, Step.split, Step.close)
  operation = each(distinct_kill_points(step.name, point => kill_during(step, point)))
  with_shop(() => {
    expect kill_during(step, operation)
    _ = simulate(() => baskets("recover 1-1"))
    check_outcome(step, was_confirmed: false)
  })
}

// Till 1 has basket 1-1, with sealed cases in it.
fn open_with_cases() -> HostProcess {
  expect put_in_force("code;name;from;price;holds\n10;Leite;1;5;\n110;Caixa;;;12*10\n").exit_code
    == 0
  till_after("1", "new, 5*10, 3*110")
}

fn check_unpacking(was_confirmed: Bool) {
  check_either("1-1: 5 of 10, 3 of 110;", "1-1: 29 of 10, 1 of 110;", was_confirmed)
}

test "whatever fails during an unpacking, it happens wholly or not at all" {
  set_time_limit(300s)
  with_shop(() => {
    process = open_with_cases()
    was_confirmed = simulate(() => is_confirmed(process, "unpack 2*110"))
    stop(process)
    if each(false, true) { power_loss() }
    check_unpacking(was_confirmed)
  })
}

test "a till is killed before each file operation of an unpacking" {
  operation = each(1..=most_file_operations)
  with_shop(() => {
    was_killed = kill_before(operation, open_with_cases(), "unpack 2*110")
    if operation == 1 { expect was_killed }
    if operation == most_file_operations { expect not was_killed }
    if each(false, true) { power_loss() }
    check_unpacking(not was_killed)
  })
}

const haggled = "1-1: 5 of 10, less 100; 2-1: 7 of 10, less 20;"

table HaggledStep | line: Str       | done: Str {
  change          | "discount 4,18" | "1-1: 5 of 10, less 418; 2-1: 7 of 10, less 20;"
  remove          | "discount 0"    | "1-1: 5 of 10; 2-1: 7 of 10, less 20;"
  join            | "join 2-1"      | "1-1: 12 of 10, less 120;"
  split           | "split 2*10"    | "1-1: 3 of 10, less 100; 1-2: 2 of 10; 2-1: 7 of 10, less 20;"
  close           | "close 26,45"   | "1-1+: 5 of 10, less 100; 2-1: 7 of 10, less 20;"
}

// Till 1 has basket 1-1, 2-1 is parked, and each has a discount.
fn open_with_discounts() -> HostProcess {
  _ = till("2", "new, 7*10, discount 0,20")
  till_after("1", "new, 5*10, discount 1")
}

test "whatever fails during a command, no confirmed discount is lost or doubled" {
  set_time_limit(300s)
  step = each(HaggledStep.all)
  with_shop(() => {
    process = open_with_discounts()
    was_confirmed = simulate(() => is_confirmed(process, step.line))
    stop(process)
    check_either(haggled, step.done, was_confirmed)
  })
}

test "a till is killed before each file operation on baskets with discounts" {
  set_time_limit(300s)
  (step, operation) = (each(HaggledStep.all), each(1..=most_file_operations))
  with_shop(() => {
    was_killed = kill_before(operation, open_with_discounts(), step.line)
    if operation == 1 { expect was_killed }
    if operation == most_file_operations { expect not was_killed }
    if each(false, true) { power_loss() }
    check_either(haggled, step.done, not was_killed)
  })
}
