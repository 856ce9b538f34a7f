// The price list in the shared folder, which every till reads.
import io
import ./prices { PriceList }
import ./refusal { Refused }

// Checks a list, and puts it in force at every till at once. The first list sets up the folder.
pub fn install(store: Path, contents: [u8]) -> PriceList {
  list = parse(contents)
  io.make_folders(store)
  io.save("{store}/prices.csv", contents)
  list
}

fn parse(contents: [u8]) -> PriceList {
  prices.parse(contents) catch invalid {
    fail Refused { reason: "the price list can't be used: {invalid.reason}" }
  }
}
