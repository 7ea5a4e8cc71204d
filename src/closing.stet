// Recognizes a record whose last field is closed by the record terminator alone, as in some old
// exports. The field's length and the record's both count that byte as their last.

import ./cuts { characters_in }
import ./directory
import ./framing
import ./marc { Number, field_terminator, record_terminator }
import ./reason { Reason }
import ./rebuild { Field, Reading }

// If the stretch begins with such a record, returns it as it's usually written: with a terminator
// for its last field, and a length that counts both. It's one byte longer, and its text hasn't
// moved.
pub fn with_both_terminators(stretch: [u8]) -> List<u8>? fails Reason {
  declared = try marc.record_length(stretch)
  end = try possible_ends(stretch).first_where(end => closes_last_field(stretch, declared, end))
  if declared == marc.max_record_size { fail :too_long }

  terminators = stretch[end..cuts.skip_terminators(stretch, end)]
  concat([(declared + 1).zero_pad(5), stretch[5..end], [field_terminator], terminators])
}

// Takes the added byte back out of a reading of the rewritten record.
pub fn in_stretch(reading: Reading, rewritten: [u8]) -> Reading {
  require not rewritten.is_empty()

  // Only the record's end can lie past that byte, and with it an empty last field.
  size = rewritten.size - 1
  fields = reading.fields.map(field => Field {
    ..field,
    start: min(field.start, size),
    end: min(field.end, size),
  })

  Reading { fields, size: min(reading.size, size) }
}

// The first record terminator may be a stray, and the last may belong to whatever follows the
// record.
fn possible_ends(stretch: [u8]) -> List<Size> {
  claim every end in result { stretch.get(end) == record_terminator }

  first = stretch.find(record_terminator) else return []
  last = stretch.find_last(record_terminator) else return []
  if first == last { return [first] }

  // Within one field the last goes first, so that a stray doesn't cut off the text.
  if stretch[first..last].has(field_terminator) { [first, last] } else { [last, first] }
}

fn closes_last_field(stretch: [u8], declared: Number, end: Size) -> Bool {
  require end < stretch.size

  record = stretch[..end + 1]
  start = (record.find_last(field_terminator) else return false) + 1
  field = record[start..]
  strays = field.count(marc.is_terminator) - 1

  // The field's length is only read as characters if the record's can be. In bytes, the same number
  // may say that the last of the text stands in a terminator's place.
  if has_final_entry(record, declared, characters_in(field) - strays)
      and declared == characters_in(record) - strays {
    return true
  }

  // Other damage may have changed the record's size, but then no more text may follow.
  has_final_entry(record, declared, field.size - strays)
    and (declared == record.size or stretch[record.size..].all(framing.is_padding))
}

// Says whether an entry of that length runs to the record's declared end, and so leaves no room for
// a separate record terminator.
fn has_final_entry(record: [u8], declared: Number, length: Int) -> Bool {
  for count in directory.entry_counts(record) {
    // An empty last field ends like any ordinary record, so a terminator has to be missing too.
    if length == 1 and record.count(byte => byte == field_terminator) > count { continue }

    base = marc.entry_at(count) + 1
    for index in 0..count {
      if marc.field_length(record, index) != length { continue }
      if marc.field_position(record, index) == declared - base - length { return true }
    }
  }

  false
}
