// Compares whole sales with a model that knows nothing about tills, baskets or files.
import tasks
import server/scenarios
import ./shop { baskets, run_till, till, with_prices, with_shop }

with scenarios

const shelves = """
  code;name;from;price;mix;holds
  106;Leite fardo;;;;6*10
  10;Leite 1 L;1;5,49;;
  10;;12;4,99;;
  10;;24;4,50;;
  20;Arroz 5 kg;1;28,90;;
  20;;6;26,00;;
  30;Sal 1 kg;1;2,15;;
  41;Suco uva;1;3,20;suco;
  41;;6;2,90;;
  42;Suco caju;1;3,50;suco;
  42;;20;3,00;;
  112;Leite caixa;;;;12*10
  142;Suco caju fardo;;;;4*42
  """

fn with_shelves(scene: fn()) { with_prices(shelves, scene) }

type Loose = milk | rice | salt | grape | cashew

table Goods   | code: Str | loose: Loose | units: Int {
  milk        | "10"      | :milk        | 1
  rice        | "20"      | :rice        | 1
  salt        | "30"      | :salt        | 1
  grape       | "41"      | :grape       | 1
  cashew      | "42"      | :cashew      | 1
  milk_pack   | "106"     | :milk        | 6
  milk_case   | "112"     | :milk        | 12
  cashew_pack | "142"     | :cashew      | 4
}

table Lane | till: Str {
  first    | "a"
  second   | "b"
  third    | "c"
}

type Few = Int where 1 <= it <= 13

data Scan { lane: Lane, goods: Goods, quantity: Few }
type Scans = List<Scan> where it.size <= 12

// The shop's shelf labels, in centavos.
table shelf_price(loose: Loose, count: Int) -> Int {
  :milk   | 24..    => 450
  :milk   | 12..=23 => 499
  :milk   | _       => 549
  :rice   | 6..     => 2600
  :rice   | _       => 2890
  :salt   | _       => 215
  :grape  | 6..     => 290
  :grape  | _       => 320
  :cashew | 20..    => 300
  :cashew | _       => 350
}

fn counts_with(a: Loose, b: Loose) -> Bool {
  a == b or (a is :grape | :cashew and b is :grape | :cashew)
}

fn loose_units(scans: [Scan]) -> List<Loose> {
  scans.flat_map(scan => List.filled(scan.quantity * scan.goods.units, scan.goods.loose))
}

// Opens every case, and prices the units one at a time.
fn goods_cost(scans: [Scan]) -> Int {
  units = loose_units(scans)
  units.sum(unit => shelf_price(unit, units.count(other => counts_with(unit, other))))
}

fn amount_due(scans: [Scan], discount: Int = 0) -> Text {
  cost = goods_cost(scans)
  reais(if cost < discount { 0 } else { cost - discount })
}

fn reais(centavos: Int) -> Text { "{centavos / 100},{(centavos % 100).zero_pad(2)}" }

fn Scan.typed(self) -> Text { "{@quantity}*{@goods.code}" }

fn scan_and_park(lane: Lane, scans: [Scan]) {
  lines = scans.filter(scan => scan.lane == lane).map(scan => scan.typed())
  _ = till(lane.till, "new, {lines.join(", ")}")
}

test "the price is the same however the goods were divided" (scans: Scans, payer: Lane) {
  with_shelves(() => {
    _ = tasks.map(Lane.all, lane => scan_and_park(lane, scans))
    joins = Lane.all.filter(lane => lane != payer).map(lane => "join {lane.till}-1").join(", ")
    _ = till("d", "resume {payer.till}-1, {joins}, close {amount_due(scans)}")
    expect baskets("list").stdout == ""
  })
}

test "each part of a split costs what it would have alone" (kept: Scans, moved: Scans) {
  if moved.is_empty() { return }
  with_shelves(() => {
    all = (kept + moved).map(scan => scan.typed()).join(", ")
    part = moved.map(scan => scan.typed()).join(" ")
    _ = till("a", "new, {all}, split {part}, close {amount_due(kept)}")
    _ = till("b", "resume a-2, close {amount_due(moved)}")
  })
}

test "unpacking any of the cases leaves the total as it was" (sealed: Scans, opened: Scans) {
  with_shelves(() => {
    all = (sealed + opened).map(scan => scan.typed())
    unpacks = opened.filter(scan => scan.goods.units > 1).map(scan => "unpack {scan.typed()}")
    due = amount_due(sealed + opened)
    replies = till("a", "new, {all.join(", ")}, total, {unpacks.join(", total, ")}, close")
    totals = replies.filter(reply => reply.starts_with("TOTAL"))
    expect totals.size >= 2 and totals.all(total => total.replace(".", "") == "TOTAL R$ {due}")
  })
}

test "a scan's reply has what one of it now costs" (earlier: Scans, last: Scan) {
  with_shelves(() => {
    scans = earlier + [last]
    replies = till("a", "new, {scans.map(scan => scan.typed()).join(", ")}")
    count = scans.filter(scan => scan.goods == last.goods).sum(scan => Int(scan.quantity))
    counted = loose_units(scans).count(unit => counts_with(unit, last.goods.loose))
    price = reais(last.goods.units * shelf_price(last.goods.loose, counted))
    expect replies[scans.size].ends_with(": {count} in the basket at {price}")
  })
}

type Centavos = Int where 0 <= it <= 20_000

// A discount is asked for on all of these goods, and then some are voided.
data Haggle { kept: Scans, voided: Scans, asked: Centavos }

fn Haggle.agreed(self) -> Int {
  if @asked <= goods_cost(@kept + @voided) { @asked } else { 0 }
}

// Parks the basket, and checks its total.
fn Haggle.ring_up(self, name: Str) {
  scans = (@kept + @voided).map(scan => scan.typed()).join(", ")
  voids = @voided.map(scan => "void {scan.typed()}").join(", ")
  run = run_till(name, "new, {scans}, discount {reais(@asked)}, {voids}, total")
  expect run.exit_code == if @agreed() == @asked { 0 } else { 1 }
  expect run.stdout.replace(".", "").contains("TOTAL R$ {amount_due(@kept, @agreed())}\n")
}

test "a joined sale costs its goods less all that was agreed" (first: Haggle, second: Haggle) {
  with_shelves(() => {
    _ = tasks.all(() => first.ring_up("a"), () => second.ring_up("b"))
    due = amount_due(first.kept + second.kept, first.agreed() + second.agreed())
    _ = till("c", "resume a-1, join b-1, close {due}")
  })
}

test "of two tills that try to close a basket at once, exactly one does" {
  with_shop(() => {
    _ = till("a", "new, 30")
    runs =
      simulate(only: [], () => tasks.map(["b", "c"], name => run_till(name, "resume a-1, close")))
    expect runs.count(run => run.stdout.contains("TOTAL")) == 1
    expect baskets("show a-1").stdout.starts_with("a-1 is closed")
  })
}
