// The contents of a basket's file: a line for each event, with a checksum and then JSON.
//
//     5c0e6a1f {"scanned":["7891000100103",12]}
//
// Each checksum continues the one before, so a line that's missing or out of place shows too.
import crc
import json
import ./basket { Basket, Event }
import ./names { BasketId }
import ./refusal { Refused }

// What a file's first `size` bytes add up to.
pub type Journal {
  pub readonly basket: Basket = Basket.new(),
  pub readonly last_event: Event? = none,
  pub readonly size: Size = 0,
  checksum: u32 = 0,
}

pub data Damaged { line_number: Int }

pub fn Damaged.refusal(self, id: BasketId) -> Refused {
  Refused { reason: "the file of {id} is damaged at line {@line_number}" }
}

pub fn Journal.new() -> Journal { Journal {} }

// Applies the event, and returns the line to add to the file.
pub fn Journal.record(edit self, event: Event) -> Text {
  claim if succeeds { result.bytes.ends_with(" {json.encode(event)}\n") }

  payload = json.encode(event)
  line = "{@checksum_with(payload).hex(8)} {payload}\n"
  @advance(event, payload, line.size)
  line
}

fn Journal.checksum_with(self, payload: [u8]) -> u32 { crc.crc32c(@checksum, payload) }

fn Journal.advance(edit self, event: Event, payload: [u8], line_size: Size) {
  @basket.apply(event)
  @last_event = event
  @size += line_size
  @checksum = @checksum_with(payload)
}

// Replays a file. A crash can tear the line that was being added, so that line is left out, and the
// result's `size` stops short of it. Any other flaw is damage.
pub fn replay(contents: [u8]) -> Journal {
  var journal = Journal.new(), line_number = 1
  while contents[journal.size..].cut('\n') is (line, some(after)) {
    if not journal.read_line(line) {
      // A power cut can keep the end of a line, and leave zeros in place of an earlier part.
      if after.is_empty() and line.has(0) { break }
      fail Damaged { line_number }
    }

    line_number += 1
  }

  journal
}

// Replays a file that nobody was adding to, and which therefore can't be torn.
pub fn replay_whole(contents: [u8]) -> Journal {
  journal = replay(contents)
  if journal.size < contents.size {
    fail Damaged { line_number: contents[..journal.size].count(byte => byte == '\n') + 1 }
  }

  journal
}

fn Journal.read_line(edit self, line: [u8]) -> Bool {
  (checksum, some(payload)) = line.cut(' ') else return false
  if checksum != @checksum_with(payload).hex(8).bytes { return false }
  event = json.decode_saved<Event>(payload) catch _ { return false }
  @advance(event, payload, line.size + 1) catch _ { return false }
  true
}
