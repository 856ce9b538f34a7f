import ./items

const sample: List<Event> = [:scanned("10", 12), :scanned("20", 1), :voided("10", 2)]

// Returns the journal and its file's contents, leaving out the events that are refused.
fn written(events: [Event]) -> (Journal, List<u8>) {
  var journal = Journal.new("1-1"), contents = ""
  for event in events {
    contents.add(journal.record(event) catch _ { "" })
  }

  (journal, contents.into_bytes())
}

test "a file replays to the basket that wrote it" (events: List<Event>) {
  (journal, contents) = written([Event.took_in("2-1", items.Items.of("10", 3), 0)] + events)
  expect replay_whole(contents, "1-1") == journal
}

test "a file that's cut anywhere keeps exactly its whole lines" {
  (_, contents) = written(sample)
  kept = contents[..each(0..=contents.size)]
  (expected, whole_lines) = written(sample[..kept.count(byte => byte == '\n')])
  expect replay(kept, "1-1") == expected
  if kept.size > whole_lines.size { expect replay_whole(kept, "1-1") fails :damaged(_) }
}

test "zeros are a tear in the last line, and damage in any other" {
  (before_last, _) = written(sample[..2])
  var contents = written(sample).1
  contents[before_last.size + 3] = 0
  expect replay(contents, "1-1") == before_last
  contents[3] = 0
  expect replay(contents, "1-1") fails :damaged(1)
}

test "no changed bit goes unnoticed" {
  var contents = written(sample).1
  at = each(0..contents.size)
  contents[at] ^= each(u8(1), 32)
  expect replay_whole(contents, "1-1") fails :damaged(_)
}

test "a line that's missing is damage" {
  lines = written(sample).1.utf8_lossy().lines().map(line => "{line}\n")
  expect replay(lines[0] + lines[2], "1-1") fails :damaged(2)
}

test "a labeled file replays for its own basket alone" (earlier: List<Event>, later: List<Event>) {
  var (journal, contents) = written(earlier)
  contents.extend(journal.add_label())
  for event in later {
    contents.extend(journal.record(event) catch _ { "" })
  }

  expect replay_whole(contents, "1-1") == journal
  expect replay(contents, each(BasketId("2-1"), "1-10", "1-01", "11-1")) fails :foreign
}
