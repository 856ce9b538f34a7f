// Reads the command line, and turns each kind of failure into an exit code.
import cli
import io
import system
import ./price_file
import ./refusal { Refused }

// Shares baskets between the tills of a store, through a folder.
data Options {
  store: cli.File,  // the folder that the tills share
  command: Command,
}

type Command =
  | prices(file: cli.File)  // put a price list in force, and set up the folder if it's new

Options is cli.Cli { store as "-s --store FOLDER", command as "COMMAND" }

const exit_refused: u8 = 1
const exit_io_failed: u8 = 3

fn run(store: Path, command: Command) -> u8 {
  match command {
    :prices(file) => {
      list = price_file.install(store, io.read(file.path()))
      io.write_stdout("{list.products.size.with_noun("product", "products")} priced\n")
    }
  }

  0
}

pub fn main() -> u8 {
  options = cli.read<Options>("baskets") catch e { return cli.report(e) }
  run(options.store.path(), options.command) catch e {
    match e {
      Refused(refused) => io.report(exit_refused, "baskets: {system.unquoted_line(refused.reason)}")
      io.Error(error) => io.report(exit_io_failed, "baskets: {error}")
    }
  }
}
