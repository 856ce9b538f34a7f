// The contents of a basket's file: a label that says whose it is, and a line of JSON for each
// event.
//
//     1903841d basket 3-17
//     16240370 {"scanned":["7891000100103",12]}
//
// Each checksum continues the one before, so a line that's missing or out of place shows too. A
// file from an older version has no label until it's resumed, so a label needn't be the first line.
import crc
import json
import ./basket { Basket, Event }
import ./names { BasketId }
import ./refusal { Refused }
import ./saved_event { SavedEvent }

// What a file's first `size` bytes add up to.
pub type Journal {
  id: BasketId,
  pub readonly basket: Basket = Basket.new(),
  pub readonly last_event: Event? = none,
  pub readonly size: Size = 0,
  pub readonly label: Mark? = none,
  pub readonly last_line: Mark? = none,
}

// Enough to tell whether a file still has a line: where it begins, and its checksum.
pub data Mark { at: Size, checksum: u32 }

// Why a file can't be taken for a basket's journal. A foreign one is intact, but another basket's.
pub type Flaw = damaged(line_number: Int) | foreign

pub fn Flaw.refusal(self, id: BasketId) -> Refused {
  match self {
    :damaged(line) => Refused { reason: "the file of {id} is damaged at line {line}" }
    :foreign => Refused { reason: "the file of {id} belongs to another basket" }
  }
}

const label_prefix = "basket "

pub fn Journal.new(id: BasketId) -> Journal { Journal { id } }

// Returns the line to add to the file.
pub fn Journal.add_label(edit self) -> Text {
  claim identical(@basket, old @basket)

  payload = "{label_prefix}{@id}"
  line = @line_for(payload)
  @advance_past_label(payload, line.size)
  line
}

// Applies the event, and returns the line to add to the file.
pub fn Journal.record(edit self, event: Event) -> Text {
  claim if succeeds {
    result.bytes.ends_with(" {json.encode(SavedEvent.of(event))}\n")
  }

  payload = json.encode(SavedEvent.of(event))
  line = @line_for(payload)
  @apply(event)
  @advance(payload, line.size)
  line
}

fn Journal.line_for(self, payload: Str) -> Text { "{@checksum_with(payload).hex(8)} {payload}\n" }

// It covers every line so far.
pub fn Journal.checksum(self) -> u32 { @last_line?.checksum else 0 }

fn Journal.checksum_with(self, payload: [u8]) -> u32 { crc.crc32c(@checksum(), payload) }

// Whether the last of these lines begins with this checksum. They have to be the start of a file
// that `replay` has accepted. It has then checked that each line's checksum covers that line and
// all before it, so the last one stands for them all, and nothing has to be computed again. With no
// lines, there's nothing to differ.
pub fn last_line_has_checksum(lines: [u8], checksum: u32) -> Bool {
  (earlier, last) = lines.trim_end().cut_last('\n')
  lines.is_empty() or (last else earlier).starts_with(checksum.hex(8))
}

fn Journal.apply(edit self, take event: Event) {
  @basket.apply(event)
  @last_event = event
}

fn Journal.advance(edit self, payload: [u8], line_size: Size) {
  @last_line = Mark { at: @size, checksum: @checksum_with(payload) }
  @size += line_size
}

fn Journal.advance_past_label(edit self, payload: [u8], line_size: Size) {
  @advance(payload, line_size)
  @label = @last_line
}

// Replays a basket's file. A crash can tear the line that was being added, so that line is left
// out, and the result's `size` stops short of it. Any other bad line is damage.
pub fn replay(contents: [u8], id: BasketId) -> Journal {
  var journal = Journal.new(id), line_number = 1
  while contents[journal.size..].cut('\n') is (line, some(after)) {
    match journal.read_line(line) {
      :accepted => line_number += 1
      // A power cut can keep the end of a line, and leave zeros in place of an earlier part.
      :bad if after.is_empty() and line.has(0) => break
      :bad => fail Flaw.damaged(line_number)
      :foreign => fail Flaw.foreign
    }
  }

  journal
}

// Replays a file that nobody was adding to, and which therefore can't be torn.
pub fn replay_whole(contents: [u8], id: BasketId) -> Journal {
  journal = replay(contents, id)
  if journal.size < contents.size {
    fail Flaw.damaged(contents[..journal.size].count(byte => byte == '\n') + 1)
  }

  journal
}

type Verdict = accepted | bad | foreign

fn Journal.read_line(edit self, line: [u8]) -> Verdict {
  (checksum, some(payload)) = line.cut(' ') else return :bad
  if checksum != @checksum_with(payload).hex(8).bytes { return :bad }
  if payload.strip_prefix(label_prefix) is some(owner) {
    if owner != Str(@id).bytes { return :foreign }
    @advance_past_label(payload, line.size + 1)
    return :accepted
  }

  saved = json.decode_saved<SavedEvent>(payload) catch _ { return :bad }
  @apply(saved.into_event()) catch _ { return :bad }
  @advance(payload, line.size + 1)
  :accepted
}
