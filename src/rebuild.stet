// Writes a repaired record. Other modules propose where the fields lie, and this one sees to it
// that no catalog text changes, whatever they propose.

part proofs/rebuild

import ./marc { entry_at, field_terminator, is_terminator, record_terminator }
import ./reason { Reason }
import ./rules

// Where the text of a directory entry lies in a stretch. It may have stray terminators in it.
pub data Field { entry: Size, start: Size, end: Size }

// Every byte of the field but its stray terminators.
pub spec fn Field.content(self, stretch: [u8]) -> [u8] {
  claim every byte in result { not rules.is_terminator(byte) }

  if not @start <= @end <= stretch.size { return [] }
  stretch[@start..@end].filter(byte => byte != 0x1d and byte != 0x1e)
}

// Each entry has exactly one of the fields.
pub spec fn covers_entries(fields: [Field]) -> Bool {
  fields.all_distinct(field => field.entry) and every field in fields { field.entry < fields.size }
}

// One way to read a damaged record. It has a field for each entry, in the order that they're
// stored, and covers the first `size` bytes of its stretch.
pub data Reading { fields: List<Field>, size: Size }

// The fields come one after another, between the directory and the record's end.
pub spec fn Reading.lies_in(self, stretch: [u8]) -> Bool {
  24 + 12 * @fields.size <= @size <= stretch.size
    and (every field in @fields { 24 + 12 * @fields.size <= field.start <= field.end <= @size })
    and every i in 1..@fields.size { @fields[i - 1].end <= @fields[i].start }
}

// Each entry of the record has the field that the reading gives it, with every byte but stray
// terminators. The fields are stored in the same order, and there were only gaps around them.
pub spec fn keeps_fields(stretch: [u8], reading: Reading, record: [u8]) -> Bool {
  fields = reading.fields
  reading.lies_in(stretch)
    and covers_entries(fields)
    and rules.number(record, 12, 5) == 25 + 12 * fields.size
    and (every field in fields { rules.has_field(record, field.entry, field.content(stretch)) })
    and (every i in 1..fields.size {
      rules.position_of(record, fields[i - 1].entry) < rules.position_of(record, fields[i].entry)
    })
    and every place in 0..=fields.size { has_gap_before(stretch, reading, place) }
}

// Only a gap comes before the field that's stored at `place`, or before the record's end.
spec fn has_gap_before(stretch: [u8], reading: Reading, place: Int) -> Bool {
  from = reading.fields.get(place - 1)?.end else (24 + 12 * reading.fields.size)
  to = reading.fields.get(place)?.start else reading.size
  from <= to <= stretch.size and rules.is_gap(stretch[from..to])
}

// Returns the record with its lengths, positions and terminators set to agree with the reading.
pub fn rebuild(stretch: [u8], reading: Reading) -> List<u8> fails Reason {
  require entry_at(reading.fields.size) <= reading.size <= stretch.size
  require not stretch[..entry_at(reading.fields.size)].any(is_terminator)
  require reading.fields.all(field => field.start <= field.end <= reading.size)
  proved require reading.lies_in(stretch) and covers_entries(reading.fields)

  claim never fails :padding
  claim if succeeds {
    rules.sound(result) and keeps_fields(stretch, reading, result)
  }

  claim if succeeds {
    reading.size <= stretch.size and rules.keeps_text(stretch[..reading.size], result)
  }

  spec fields = reading.fields
  directory_end = entry_at(reading.fields.size)
  var head = copy stretch[..directory_end]
  var body: List<u8> = [field_terminator]
  var done = directory_end
  for place, field in reading.fields {
    invariant done == if place == 0 { directory_end } else { fields[place - 1].end }
    invariant every earlier in 0..place { has_gap_before(stretch, reading, earlier) }
    invariant body == packed(stretch, fields, place)
    invariant every earlier in 0..place { is_entered(head, stretch, fields, earlier) }
    invariant every at in 0..head.size { not rules.is_terminator(head[at]) }
    invariant head.size == directory_end <= done <= stretch.size
    invariant every at in 0..head.size { rules.is_number_column(at) or head[at] == stretch[at] }
    invariant rules.text_of(body) == rules.text_of(stretch[directory_end..done])

    position = body.size - 1
    copy_field(edit body, stretch[done..field.start], stretch[field.start..field.end])
    proof rules.text_of_join(
      stretch[directory_end..done],
      stretch[done..field.start] + stretch[field.start..field.end],
    )
    prove stretch[directory_end..field.end]
      == stretch[directory_end..done]
        + (stretch[done..field.start] + stretch[field.start..field.end])
    write_entry(edit head, field.entry, body.size - 1 - position, position)
    done = field.end
  }

  if not is_gap(stretch[done..reading.size]) { fail :terminator_or_text }
  record = joined(head, body)
  prove every place in 0..fields.size { is_entered(record, stretch, fields, place) } by {
    prove is_entered(head, stretch, fields, place)
    same_entry(head, record, fields[place].entry)
  }

  proof written_is_sound(record, stretch, fields)
  prove every place, field in fields {
    rules.has_field(record, field.entry, field.content(stretch))
  } by {
    field_is_found(record, stretch, fields, place)
  }

  prove every i in 1..fields.size {
    rules.position_of(record, fields[i - 1].entry) < rules.position_of(record, fields[i].entry)
  } by {
    prove is_entered(record, stretch, fields, i - 1) and is_entered(record, stretch, fields, i)
  }

  record
}

// Closes the record, and has its leader say how long the two parts are.
fn joined(head: [u8], body: [u8]) -> List<u8> fails Reason {
  require head.size >= marc.leader_size

  claim if succeeds {
    result.size == head.size + body.size + 1
      and result[head.size..] == body + [0x1d]
      and appears_at(result, body, head.size)
      and rules.number(result, 0, 5) == result.size
      and rules.number(result, 12, 5) == head.size + 1
      and every at in 0..head.size {
        result[at] == head[at] or ((at < 5 or 12 <= at < 17) and result[at].is_digit())
      }
  }

  var record = concat([head, body, [record_terminator]])
  write_number(edit record, 0, 5, record.size)
  write_number(edit record, 12, 5, head.size + 1)
  record
}

// Adds a field to the body, with one terminator. `skipped` is what lay between it and the last one.
fn copy_field(edit body: List<u8>, skipped: [u8], text: [u8]) fails Reason {
  claim fails == not rules.is_gap(skipped)
  claim if succeeds {
    body == old body + text.filter(byte => byte != 0x1d and byte != 0x1e) + [0x1e]
  }

  claim if succeeds {
    rules.text_of(body) == rules.text_of(old body) + rules.text_of(skipped + text)
  }

  if not is_gap(skipped) { fail :terminator_or_text }
  proof rules.text_of_none(skipped)
  proof rules.terminators_are_not_text(text)
  body.append(text.filter(byte => not is_terminator(byte)))
  body.push(field_terminator)
}

// Says whether the bytes are terminators, of which the field's own may be spoiled.
fn is_gap(bytes: [u8]) -> Bool {
  claim result == rules.is_gap(bytes)

  first = bytes.first() else return true
  bytes[1..].all(is_terminator)
    and (is_terminator(first) or not (marc.is_text(first) or bytes.has(field_terminator)))
}

fn write_entry(edit head: List<u8>, entry: Size, length: Size, position: Size) fails Reason {
  require entry_at(entry) + marc.entry_size <= head.size

  claim head.size == old head.size
  claim every at in 0..head.size {
    head[at] == (old head)[at] or (rules.is_number_column(at) and head[at].is_digit())
  }

  claim if succeeds {
    rules.length_of(head, entry) == length and rules.position_of(head, entry) == position
  }

  claim every other in 0..(head.size - 24) / 12 {
    if other != entry {
      rules.length_of(head, other) == rules.length_of(old head, other)
        and rules.position_of(head, other) == rules.position_of(old head, other)
    }
  }

  write_number(edit head, entry_at(entry) + 3, 4, length)
  write_number(edit head, entry_at(entry) + 7, 5, position)
}

fn write_number(edit head: List<u8>, at: Int, width: Size, number: Size) fails Reason {
  require 0 <= at <= head.size - width

  claim head.size == old head.size
  claim every other in 0..head.size { head[other] == (old head)[other] or head[other].is_digit() }
  claim every other in 0..head.size { at <= other < at + width or head[other] == (old head)[other] }
  claim if succeeds { rules.number(head, at, width) == number }

  digits = number.zero_pad(width)
  if digits.size > width { fail :too_long }
  head[at..at + width].copy_from(digits.bytes)
}

// What a repair changed.
pub data Changes {
  record_length: Bool,
  base_address: Bool,
  // How many entries got a new length.
  field_lengths: Size,
  // How many entries got a new position.
  field_positions: Size,
  // Whether any terminator was added, removed or replaced.
  terminators: Bool,
}

pub fn changes(original: [u8], repaired: [u8], entry_count: Size) -> Changes {
  require entry_at(entry_count) <= min(original.size, repaired.size)

  entries = List.filled_by(entry_count, index => index)
  Changes {
    record_length: marc.record_length(original) != marc.record_length(repaired),
    base_address: marc.base_address(original) != marc.base_address(repaired),
    field_lengths: entries.count(
      i => marc.field_length(original, i) != marc.field_length(repaired, i)
    ),
    field_positions: entries.count(
      i => marc.field_position(original, i) != marc.field_position(repaired, i)
    ),
    terminators: original[entry_at(entry_count)..] != repaired[entry_at(entry_count)..],
  }
}
