// Puts old copies of baskets' files back, as a restore from a backup would.
import tasks
import server/scenarios { CommandResult, HostProcess, read_file, remove_file, write_file }
import ./basket_files { contents_of, opened, parked }
import ./mishaps { kill_before, most_file_operations, shown_counts, stop }
import ./shop { ask, baskets, idle_till, refused, run_till, till, till_after, with_shop }

with scenarios

// Parks basket 1-1, and returns a copy of its file.
fn back_up() -> Text {
  _ = till("1", "new, 5*10")
  contents_of(parked)
}

const receipt = CommandResult {
  stdout: "1-1 is closed\n10  Leite 1 L  5 x  5,49  27,45\nTOTAL R$ 27,45\n",
}

test "a closed basket that's put back isn't closed again, and keeps its receipt" {
  with_shop(() => {
    backup = back_up()
    _ = till("1", "resume 1-1, close")
    write_file(parked, backup)

    reason = "1-1 is already closed, and baskets/1-1.parked is an old copy"
    expect run_till("2", "resume 1-1, 30, close").stdout.lines() == [
      "refused: {reason}",
      "refused: there's no basket at this till",
      "refused: there's no basket at this till",
    ]
    expect run_till("2", "new, join 1-1, close").stdout.lines()[1] == "refused: {reason}"
    expect baskets("list").stdout == "1-1  parked  {reason}\n"
    expect baskets("show 1-1") == receipt
    expect read_file(parked) == backup
  })
}

test "a closed basket that's put back as an open one isn't recovered" {
  with_shop(() => {
    backup = back_up()
    _ = till("1", "resume 1-1, close")
    write_file(opened, backup)
    expect baskets("recover 1-1")
      == refused("1-1 is already closed, and baskets/1-1.open.1 is an old copy")
    expect baskets("show 1-1") == receipt
  })
}

test "a closed basket isn't resumed even if its finished file has been cut back to the old copy" {
  with_shop(() => {
    backup = back_up()
    _ = till("1", "resume 1-1, close")
    for path in [parked, "shop/finished/1-1"] { write_file(path, backup) }
    expect run_till("2", "resume 1-1").stdout == "refused: the file of 1-1 has been cut short\n"
  })
}

test "a joined basket that's put back doesn't double its items" {
  with_shop(() => {
    backup = back_up()
    _ = till("2", "new, join 1-1")
    write_file(parked, backup)
    expect run_till("3", each("resume 1-1", "resume 2-1, join 1-1")).stdout
      .contains("refused: 1-1 was joined into 2-1, and baskets/1-1.parked is an old copy\n")
    expect baskets("show 1-1").stdout == "1-1 was joined into 2-1\n"
    _ = till("3", "resume 2-1, close 27,45")
  })
}

test "a basket that's put back while a till has it isn't given to a second till" {
  with_shop(() => {
    backup = back_up()
    process = till_after("1", "resume 1-1")
    write_file(parked, backup)

    reason = "1-1 has two files, 1-1.open.1 and 1-1.parked; remove the old copy"
    expect run_till("2", each("resume 1-1", "new, join 1-1")).stdout.contains("refused: {reason}\n")
    expect baskets("show 1-1") == refused(reason)
    expect ask(process, "close") == "ok closed 1-1"
    expect baskets("show 1-1") == receipt
  })
}

test "a basket with two files waits until one is removed" {
  with_shop(() => {
    write_file(opened, back_up())
    expect baskets("recover 1-1")
      == refused("1-1 has two files, 1-1.open.1 and 1-1.parked; remove the old copy")
    remove_file(opened)
    _ = till("2", "resume 1-1, close 27,45")
  })
}

test "a receipt that's put back while a till has its basket isn't replaced" {
  with_shop(() => {
    backup = back_up()
    _ = till("1", "resume 1-1, close")
    finished = contents_of("shop/finished/1-1")
    remove_file("shop/finished/1-1")
    write_file(parked, backup)
    process = till_after("1", "resume 1-1")
    if each(false, true) { expect ask(process, "30").starts_with("ok") }

    write_file("shop/finished/1-1", finished)
    process.type_text("close\n")
    expect process.wait_for_exit(1s) == 3
    expect not process.stdout().contains("TOTAL")
    _ = baskets("recover 1-1")
    expect read_file("shop/finished/1-1") == finished
  })
}

const cut_short = "the file of 1-1 is shorter than it once was"

test "an old copy that's put over a parked basket is refused" {
  with_shop(() => {
    backup = back_up()
    _ = till("1", "resume 1-1, {each("30", "split 10")}")
    write_file(parked, backup)
    expect run_till("2", "resume 1-1").stdout == "refused: {cut_short}\n"
  })
}

// Parks basket 1-1 twice, and returns the first lines of its file, counting the label.
fn first_lines(count: Int) -> Text {
  _ = till("1", "new, 5*10, park, resume 1-1, 20, 30")
  (read_file(parked) else "").lines()[..count].map(line => "{line}\n").join("")
}

test "a parked basket that has lost whole lines is refused, and left as it is" {
  with_shop(() => {
    kept = first_lines(each(0..4))
    write_file(parked, kept)
    expect run_till("2", "resume 1-1").stdout == "refused: {cut_short}\n"
    expect baskets("list").stdout == "1-1  parked  {cut_short}\n"
    expect baskets("show 1-1") == refused(cut_short)
    expect run_till("2", "new, join 1-1").stdout.lines()[1] == "refused: {cut_short}"
    expect read_file(parked) == kept
  })
}

test "an abandoned basket that has lost lines that it was parked with isn't recovered" {
  with_shop(() => {
    kept = first_lines(3)
    remove_file(parked)
    write_file("shop/baskets/1-1.open.2", kept + each("", "0badc0de {"\0".repeat(99)}"))
    expect baskets("recover 1-1") == refused(cut_short)
  })
}

// Till 1 resumes 1-1, which has 5 of the shop's 12 units of milk, and is killed after these lines.
// Returns what its file holds.
fn abandon_after(lines: [Text]) -> Text {
  _ = till("1", "new, 5*10")
  _ = till("2", "new, 7*10")
  process = till_after("1", "resume 1-1")
  for line in lines { _ = ask(process, line) }
  stop(process)
  contents_of(opened)
}

test "an abandoned basket that has lost the line of a join or a split isn't recovered" {
  with_shop(() => {
    whole = abandon_after([each("join 2-1", "split 2*10")])

    // One wrong byte is enough to make the last line look torn.
    kept = "{whole[..whole.size - 1]}{each("*", "\0\n")}"
    write_file(opened, kept)
    expect baskets("recover 1-1") == refused(cut_short)
    expect read_file(opened) == kept
  })
}

// None of these changes how much milk the shop's baskets have between them.
table Move      | line: Str {
  scan          | "30"
  split         | "split 2*10"
  join          | "join 2-1"
  join_back     | "join 1-2"
  refused_split | "split 13*10"
}

type Moves = List<Move> where it.size <= 4

test "wherever an abandoned file is cut, recovery neither loses nor doubles goods" (moves: Moves) {
  with_shop(() => {
    whole = abandon_after(moves.map(move => Text(move.line)))
    lines = whole.lines().map(line => "{line}\n")
    kept = lines[..each(0..=lines.size)].join("")
    write_file(opened, kept)

    recovery = baskets("recover 1-1")
    if kept != whole and recovery == refused(cut_short) { return }
    expect recovery.exit_code == 0
    shown = baskets("list").stdout.lines().map(line => baskets("show {line.cut(' ').0}").stdout)
    expect shown.sum(bill => shown_counts(bill).get("10") else 0) == 12
  })
}

test "wherever a split is interrupted, goods aren't lost with the new basket's line" {
  operation = each(1..=most_file_operations)
  with_shop(() => {
    _ = kill_before(operation, till_after("1", "new, 5*10"), "split 2*10")
    tied = "shop/baskets/1-2.splitting.1-1"
    if read_file(tied) is none { return }
    write_file(tied, "")

    recovery = baskets("recover 1-1")
    expect recovery == refused(cut_short.replace("1-1", "1-2"))
      or recovery.stdout.contains("recovered and parked 1-1: 1 product, R$ 27,45\n")
  })
}

test "a basket with no size on record is taken as it is" {
  with_shop(() => {
    write_file(parked, first_lines(2))
    write_file("shop/sizes/1-1", "many\n")
    expect run_till("2", "resume 1-1").stdout == "refused: sizes/1-1 is damaged\n"
    remove_file("shop/sizes/1-1")
    _ = till("2", "resume 1-1, park, resume 1-1, close 27,45")
    expect read_file("shop/sizes/1-1") is none
  })
}

test "a new basket doesn't get the id of one whose size is still on record" {
  with_shop(() => {
    _ = back_up()
    remove_file(parked)
    remove_file("shop/tills/1.serial")
    expect till("1", "new")[0] == "ok started 1-2"
  })
}

test "a basket isn't joined into the same one twice, even once its finished file is deleted" {
  with_shop(() => {
    backup = back_up()
    _ = till("2", "new, join 1-1")
    remove_file("shop/finished/1-1")
    write_file(parked, backup)
    expect run_till("2", "resume 2-1, join 1-1, close 27,45").stdout.lines()[1]
      == "refused: 1-1 was joined into 2-1"
    expect baskets("show 2-1").stdout == receipt.stdout.replace("1-1", "2-1")
  })
}

test "a split doesn't mistake its new basket for an earlier one whose files are all gone" {
  with_shop(() => {
    _ = till("1", "new, 6*10, split 10, park, resume 1-2, close")
    for path in ["shop/finished/1-2", "shop/tills/1.serial"] { remove_file(path) }
    expect run_till("1", "resume 1-1, split 6*10, split 5*10").stdout.lines()[1..4] == [
      "refused: 1-2 was split off before; try again",
      "left in 1-1: 0 products, R$ 0,00",
      "ok split off and parked 1-3: 1 product, R$ 27,45",
    ]
    expect baskets("show 1-2") == refused("there's no basket 1-2")
  })
}

test "a basket that's put back isn't resumed at any moment of its close" {
  with_shop(() => {
    backup = back_up()
    process = till_after("1", "resume 1-1")
    write_file(parked, backup)
    rival = idle_till("2")
    (resumed, closed) = simulate(only: [], () => {
      tasks.all(() => ask(rival, "resume 1-1"), () => ask(process, "close"))
    })

    expect resumed.starts_with("refused: 1-1 ") and closed == "ok closed 1-1"
  })
}

test "a finished file that's moved back isn't resumed" {
  with_shop(() => {
    _ = till("1", "new, 5*10, close")
    write_file(parked, read_file("shop/finished/1-1") else "")
    remove_file("shop/finished/1-1")
    expect run_till("2", "resume 1-1").stdout == "refused: 1-1 is finished\n"
  })
}

// Till 1 has 1-1, and 2-1 is parked. Returns the till, and a copy of its file from before its last
// scan.
fn back_up_while_open() -> (HostProcess, Text) {
  _ = till("2", "new, 7*10")
  process = till_after("1", "new, 5*10")
  backup = contents_of(opened)
  expect ask(process, "20").starts_with("ok")
  (process, backup)
}

test "a till doesn't confirm a sale into a file that an old copy has overwritten" {
  with_shop(() => {
    (process, backup) = back_up_while_open()
    write_file(opened, backup)
    process.type_text("close\n")
    expect process.wait_for_exit(1s) == 3
    expect not process.stdout().contains("TOTAL")
    expect read_file("shop/finished/1-1") is none
  })
}

type Meddling = overwrite | replace | replace_with_same

test "whatever is asked of a till whose file has been restored, no confirmed scan is lost quietly" {
  with_shop(() => {
    (process, backup) = back_up_while_open()
    meddling = each(Meddling.all)
    restored = if meddling is :replace_with_same { read_file(opened) else "" } else { backup }
    if meddling is not :overwrite { remove_file(opened) }
    write_file(opened, restored)

    confirmed = process.stdout()
    process.type_text(
      each("30\n", "void 10\n", "park\n", "join 2-1\n", "split 10\n", "close\n", "")
    )
    process.close_input()
    expect process.wait_for_exit(1s) == 3 and process.stdout() == confirmed
    expect read_file(opened) == restored

    recovery = baskets("recover 1-1")
    if meddling is :replace_with_same {
      expect recovery.stdout.starts_with("recovered and parked 1-1: 2 products, R$ 56,35\n")
    } else {
      expect recovery == refused(cut_short)
    }

    _ = till("2", "resume 2-1, close 38,43")
  })
}
