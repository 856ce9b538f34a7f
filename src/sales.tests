// Compares whole sales with a model that knows nothing about tills, baskets or files.
import tasks
import server/scenarios
import ./shop { baskets, run_till, till, with_shop }

with scenarios

table Goods | code: Str {
  milk      | "10"
  rice      | "20"
  salt      | "30"
}

table Lane | till: Str {
  first    | "a"
  second   | "b"
  third    | "c"
}

type Few = Int where 1 <= it <= 13

data Scan { lane: Lane, goods: Goods, quantity: Few }
type Scans = List<Scan> where it.size <= 12

// The shop's shelf labels, in centavos.
table shelf_price(goods: Goods, quantity: Int) -> Int {
  :milk | 24..    => 450
  :milk | 12..=23 => 499
  :milk | _       => 549
  :rice | 6..     => 2600
  :rice | _       => 2890
  :salt | _       => 215
}

fn amount_due(scans: [Scan]) -> Text {
  centavos = Goods.all.sum(goods => {
    quantity = scans.filter(scan => scan.goods == goods).sum(scan => Int(scan.quantity))
    quantity * shelf_price(goods, quantity)
  })

  "{centavos / 100},{(centavos % 100).zero_pad(2)}"
}

fn Scan.typed(self) -> Text { "{@quantity}*{@goods.code}" }

fn scan_and_park(lane: Lane, scans: [Scan]) {
  lines = scans.filter(scan => scan.lane == lane).map(scan => scan.typed())
  _ = till(lane.till, "new, {lines.join(", ")}")
}

test "the price is the same however the goods were divided" (scans: Scans, payer: Lane) {
  with_shop(() => {
    _ = tasks.map(Lane.all, lane => scan_and_park(lane, scans))
    joins = Lane.all.filter(lane => lane != payer).map(lane => "join {lane.till}-1").join(", ")
    _ = till("d", "resume {payer.till}-1, {joins}, close {amount_due(scans)}")
    expect baskets("list").stdout == ""
  })
}

test "each part of a split costs what it would have alone" (kept: Scans, moved: Scans) {
  if moved.is_empty() { return }
  with_shop(() => {
    all = (kept + moved).map(scan => scan.typed()).join(", ")
    part = moved.map(scan => scan.typed()).join(" ")
    _ = till("a", "new, {all}, split {part}, close {amount_due(kept)}")
    _ = till("b", "resume a-2, close {amount_due(moved)}")
  })
}

test "of two tills that try to close a basket at once, exactly one does" {
  with_shop(() => {
    _ = till("a", "new, 30")
    runs =
      simulate(only: [], () => tasks.map(["b", "c"], name => run_till(name, "resume a-1, close")))
    expect runs.count(run => run.stdout.contains("TOTAL")) == 1
    expect baskets("show a-1").stdout.starts_with("a-1 is closed")
  })
}
