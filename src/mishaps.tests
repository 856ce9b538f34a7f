// Kills tills and clears up after them, for the tests of crashes.
import sim
import server/scenarios { HostProcess, becomes_true, main_host }
import ./shop { baskets, with_shop }

pub const most_file_operations = 100

// Returns true if the till confirms the line, and false if it dies first.
pub fn is_confirmed(process: HostProcess, line: Str) -> Bool {
  seen = process.stdout().size
  process.type_text("{line}\n")
  expect becomes_true(30m, () => process.stdout().size > seen or process.exit_code() is not none)
  reply = process.stdout()[seen..]
  expect not reply.contains("refused")
  reply.lines().any(each_line => each_line.starts_with("ok"))
}

pub fn stop(process: HostProcess) {
  if process.exit_code() is none { process.signal(:kill) }
  _ = process.wait_for_exit(1s)
}

pub fn recover_all() {
  listed = baskets("list").stdout
  abandoned = listed.lines().filter(line => line.contains("abandoned"))
  for line in abandoned { expect baskets("recover {line.cut(' ').0}").exit_code == 0 }

  left = if abandoned.is_empty() { copy listed } else { baskets("list").stdout }
  expect left.lines().all(line => line.contains(" parked "))
}

// Types a line, and kills the till just before that file operation. Returns false if there aren't
// that many, and then kills it after its reply.
pub fn kill_before(operation: Int, process: HostProcess, line: Str) -> Bool {
  (_, killed) = sim.pause_at_file_operation(
    operation,
    1m,
    () => is_confirmed(process, line),
    _ => process.signal(:kill),
  )

  stop(process)
  killed is not none
}

// The operations that a kill has to come before, to leave each disk that it can leave. Most
// operations only look, so a kill just after one leaves the same as a kill just before it. The
// answer is remembered under `name`.
pub fn distinct_kill_points(name: Str, kill: concurrent fn(Int) -> Bool) -> List<Int> {
  points = sim.cached("kill points of {name}", () => {
    var found = List<u8>(), previous = ""
    for operation in 1..=most_file_operations {
      with_shop(() => {
        if not kill(operation) { return }

        // The count tells a write that has been synced from one that hasn't.
        left = main_host().edit_disk(disk => "{disk.changes_tried} {disk.files}")
        if left != previous { found.push(u8(operation)) }
        previous = left
      })
    }

    found
  })

  points.map(point => Int(point))
}

// The quantity of each product, from what `show` printed.
pub fn shown_counts(shown: Str) -> Map<Text, Int> {
  lines = shown.lines().filter(line => not line.starts_with("DISCOUNT"))
  Map.of(lines[1..lines.size - 1], line => {
    words = line.words().list()
    quantity = words[(words.find("x") else panic("a line has a quantity")) - 1]
    (copy words[0], quantity.to_int() else panic("a quantity is a number"))
  })
}

// How many centavos came off, from what `show` printed.
pub fn shown_discount(shown: Str) -> Int {
  [amount] = shown.lines().filter_map(line => line.strip_prefix("DISCOUNT R$ ")) else return 0
  amount.replace(",", "").to_int() else panic("a discount is an amount")
}
