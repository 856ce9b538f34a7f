// A small shop on a simulated machine, for the tests that run the real main.
import server/scenarios { CommandResult, run_command }
import ./main

pub const price_list = """
  code;name;from;price
  10;Leite 1 L;1;5,49
  10;;12;4,99
  10;;24;4,50
  20;Arroz 5 kg;1;28,90
  20;;6;26,00
  30;Sal 1 kg;1;2,15
  """

pub fn with_shop(scene: fn()) {
  scenarios.run(main.main, autostart: false, files: [("list.csv", price_list)], () => {
    expect baskets("prices list.csv") == CommandResult { stdout: "3 products priced\n" }
    scene()
  })
}

pub fn baskets(arguments: Str) -> CommandResult { run_command("--store shop {arguments}") }

pub fn refused(reason: Str) -> CommandResult {
  CommandResult { exit_code: 1, stderr: "baskets: {reason}\n" }
}
