// Writes a repaired record. Other modules propose where the fields lie, and this one sees to it
// that no catalog text changes, whatever they propose.

import ./marc { entry_at, field_terminator, is_terminator, record_terminator }
import ./reason { Reason }
import ./rules

// Where the text of a directory entry lies in a stretch. It may have stray terminators in it.
pub data Field { entry: Size, start: Size, end: Size }

// One way to read a damaged record. It has a field for each entry, in the order that they're
// stored, and covers the first `size` bytes of its stretch.
pub data Reading { fields: List<Field>, size: Size }

// The fields come one after another, between the directory and the record's end.
pub spec fn Reading.lies_in(self, stretch: [u8]) -> Bool {
  24 + 12 * @fields.size <= @size <= stretch.size
    and (every field in @fields { 24 + 12 * @fields.size <= field.start <= field.end <= @size })
    and every i in 1..@fields.size { @fields[i - 1].end <= @fields[i].start }
}

// Returns the record with its lengths, positions and terminators set to agree with the reading.
pub fn rebuild(stretch: [u8], reading: Reading) -> List<u8> fails Reason {
  require entry_at(reading.fields.size) <= reading.size <= stretch.size
  require not stretch[..entry_at(reading.fields.size)].any(is_terminator)
  require reading.fields.all(field => field.start <= field.end <= reading.size)

  claim if succeeds { rules.sound(result) }
  claim if succeeds {
    reading.size <= stretch.size and rules.keeps_text(stretch[..reading.size], result)
  }

  directory_end = entry_at(reading.fields.size)
  var head = copy stretch[..directory_end]
  var body: List<u8> = [field_terminator]
  var done = directory_end
  for field in reading.fields {
    invariant head.size == directory_end <= done <= stretch.size
    invariant every at in 0..head.size { rules.is_number_column(at) or head[at] == stretch[at] }
    invariant rules.text_of(body) == rules.text_of(stretch[directory_end..done])

    position = body.size - 1
    copy_field(edit body, stretch[done..field.start], stretch[field.start..field.end])
    proof rules.text_of_join(
      stretch[directory_end..done],
      stretch[done..field.start] + stretch[field.start..field.end],
    )
    prove stretch[directory_end..field.end]
      == stretch[directory_end..done]
        + (stretch[done..field.start] + stretch[field.start..field.end])
    write_number(edit head, entry_at(field.entry) + 3, 4, body.size - 1 - position)
    write_number(edit head, entry_at(field.entry) + 7, 5, position)
    done = field.end
  }

  if stretch[done..reading.size].any(marc.is_text) { fail :terminator_or_text }
  body.push(record_terminator)
  write_number(edit head, 0, 5, head.size + body.size)
  write_number(edit head, 12, 5, head.size + 1)

  record = head + body
  if not marc.is_sound(record) { panic("a reading should give each entry exactly one field") }
  record
}

// Adds a field to the body, with one terminator. `skipped` is what lay between it and the last one.
fn copy_field(edit body: List<u8>, skipped: [u8], text: [u8]) fails Reason {
  claim fails == skipped.any(byte => rules.is_text(byte))
  claim if succeeds {
    body == old body + text.filter(byte => byte != 0x1d and byte != 0x1e) + [0x1e]
  }

  claim if succeeds {
    rules.text_of(body) == rules.text_of(old body) + rules.text_of(skipped + text)
  }

  if skipped.any(marc.is_text) { fail :terminator_or_text }
  proof rules.text_of_none(skipped)
  proof rules.terminators_are_not_text(text)
  body.append(text.filter(byte => not is_terminator(byte)))
  body.push(field_terminator)
}

fn write_number(edit head: List<u8>, at: Int, width: Size, number: Size) fails Reason {
  claim head.size == old head.size
  claim every other in 0..head.size { at <= other < at + width or head[other] == (old head)[other] }
  claim if succeeds { rules.number(head, at, width) == number }

  digits = number.zero_pad(width)
  if digits.size > width { fail :too_long }
  head[at..at + width].copy_from(digits.bytes)
}

// What a repair changed.
pub data Changes {
  record_length: Bool,
  base_address: Bool,
  // How many entries got a new length.
  field_lengths: Size,
  // How many entries got a new position.
  field_positions: Size,
  // Whether any terminator was added, removed or replaced.
  terminators: Bool,
}

pub fn changes(original: [u8], repaired: [u8], entry_count: Size) -> Changes {
  require entry_at(entry_count) <= min(original.size, repaired.size)

  entries = List.filled_by(entry_count, index => index)
  Changes {
    record_length: marc.record_length(original) != marc.record_length(repaired),
    base_address: marc.base_address(original) != marc.base_address(repaired),
    field_lengths: entries.count(
      i => marc.field_length(original, i) != marc.field_length(repaired, i)
    ),
    field_positions: entries.count(
      i => marc.field_position(original, i) != marc.field_position(repaired, i)
    ),
    terminators: original[entry_at(entry_count)..] != repaired[entry_at(entry_count)..],
  }
}
