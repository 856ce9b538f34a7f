// A small shop on a simulated machine, for the tests that run the real main.
import server/scenarios {
  CommandResult, HostProcess, becomes_true, run_command, start_command, write_file,
}
import ./main

pub const price_list = """
  code;name;from;price
  10;Leite 1 L;1;5,49
  10;;12;4,99
  10;;24;4,50
  20;Arroz 5 kg;1;28,90
  20;;6;26,00
  30;Sal 1 kg;1;2,15
  """

pub const milk_and_salt = """
  code;name;from;price;holds
  10;Leite;1;5,49;
  10;;12;4,99;
  110;Leite caixa;;;12*10
  30;Sal;1;2,15;
  """

pub fn with_shop(scene: fn()) { with_prices(price_list, scene) }

// Runs a scene in a new store, which has this list in force.
pub fn with_prices(list: Str, scene: fn()) {
  codes = Set.of(list.lines()[1..].map(row => Text(row.cut(';').0)))
  scenarios.run(main.main, autostart: false, files: [("list.csv", list)], () => {
    expect baskets("prices list.csv") == CommandResult { stdout: "{codes.size} products priced\n" }
    scene()
  })
}

pub fn baskets(arguments: Str) -> CommandResult { run_command("--store shop {arguments}") }

pub fn put_in_force(list: Str) -> CommandResult {
  write_file("new.csv", list)
  baskets("prices new.csv")
}

// Runs a till on these lines, which are separated by commas.
pub fn run_till(name: Str, lines: Str) -> CommandResult {
  run_command("--store shop till {name}", input: "{lines.replace(", ", "\n")}\n")
}

// Returns the replies of a till that mustn't refuse anything.
pub fn till(name: Str, lines: Str) -> List<Text> {
  run = run_till(name, lines)
  expect run == CommandResult { stdout: run.stdout }
  run.stdout.lines().map(line => copy line)
}

// Parks three carts at three tills, as baskets 1-1, 2-1 and 3-1.
pub fn park_three_carts() {
  _ = till("1", "new, 5*10, 30")
  _ = till("2", "new, 7*10, 2*20")
  _ = till("3", "new, 4*20")
}

pub fn start_till(name: Str) -> HostProcess { start_command("--store shop till {name}") }

// Returns a till that has said `ok` to each of these lines, and is waiting for more.
pub fn till_after(name: Str, lines: Str) -> HostProcess {
  process = start_till(name)
  for line in lines.split_text(", ") { expect ask(process, line).starts_with("ok") }
  process
}

// Returns a till that has finished starting up, and has no basket.
pub fn idle_till(name: Str) -> HostProcess {
  process = start_till(name)
  expect ask(process, "help") == "ok"
  process
}

// Types a line at a running till, and returns the last line of its reply. A simulation may hold the
// till up for seconds, and more than once.
pub fn ask(process: HostProcess, line: Str) -> Text {
  seen = process.stdout().size
  process.type_text("{line}\n")
  expect becomes_true(1m, () => process.stdout().size > seen)
  copy process.stdout().lines().last() else ""
}

pub fn refused(reason: Str) -> CommandResult {
  CommandResult { exit_code: 1, stderr: "baskets: {reason}\n" }
}
