// Reads the command line, and turns each kind of failure into an exit code.
import cli
import io
import system
import ./held { Held }
import ./names { BasketId, TillName }
import ./refusal { Refused }
import ./store { Store }
import ./supervisor
import ./survey
import ./till

// Nothing else may replace a file, since that could be a receipt.
claim never uses io.save except [
  supervisor.install_prices,
  Store.next_id,
  Store.note_fingerprint,
  Held.finish_filing,
]

claim never uses io.rename except [Held.take_over]

// Shares baskets between the tills of a store, through a folder.
data Options {
  store: cli.File,  // the folder that the tills share
  command: Command,
}

type Command =
  | prices(file: cli.File)     // put a price list in force, and set up the folder if it's new
  | till(name: TillName)       // run a till, which reads scans and commands from standard input
  | list                       // list the baskets that aren't finished
  | show(basket: BasketId)     // print a basket's itemized total, or its receipt
  | recover(basket: BasketId)  // park a dead till's basket, up to its last confirmed scan

Options is cli.Cli { store as "-s --store FOLDER", command as "COMMAND" }

const exit_refused: u8 = 1
const exit_io_failed: u8 = 3

fn run(folder: Path, command: Command) -> u8 {
  match command {
    :prices(file) => io.write_stdout(supervisor.install_prices(folder, io.read(file.path())))
    :till(name) => if not till.run(Store.open(folder), name) { return exit_refused }
    :list => io.write_stdout(survey.list(Store.open(folder)))
    :show(id) => io.write_stdout(survey.show(Store.open(folder), id))
    :recover(id) => io.write_stdout(supervisor.recover(Store.open(folder), id))
  }

  0
}

pub fn main() -> u8 {
  options = cli.read<Options>("baskets") catch e { return cli.report(e) }
  run(options.store.path(), options.command) catch e {
    match e {
      Refused(refused) => io.report(exit_refused, "baskets: {system.unquoted_line(refused.reason)}")
      io.Error(error) => io.report(exit_io_failed, "baskets: {error}")
    }
  }
}
