// Recognizes a record whose last field is closed by the record terminator alone, as in some old
// exports. The field's length and the record's both count that byte as their last.

import ./cuts
import ./directory
import ./framing
import ./marc { Number, field_terminator, record_terminator }
import ./measures { characters_in }
import ./reason { Reason }
import ./rebuild { Field, Reading }
import ./rules

// If the bytes begin with such a record, and it has no other damage and plainly ends there, returns
// the sound record that's one byte longer. All its clues agree, so there's nothing to weigh.
pub fn whole_record(bytes: [u8]) -> List<u8>? {
  claim if result is some(record) {
    rules.shares_terminator(bytes, record) and rules.ends_plainly(bytes, record.size - 1)
  }

  claim every whole: List<u8> {
    if rules.shares_terminator(bytes, whole) and rules.ends_plainly(bytes, whole.size - 1) {
      result == whole
    }
  } by {
    whole_is_determined(bytes, whole)
  }

  size = try marc.record_length(bytes)
  if not marc.leader_size + 1 < size < marc.max_record_size { return none }
  if bytes.get(size - 1) != record_terminator { return none }

  rest = bytes[size..]
  if rest.find_where(marc.is_terminator) is some(at)
      and (at == 0 or rest[at] == record_terminator) {
    return none
  }

  record =
    concat([(size + 1).zero_pad(5), bytes[5..size - 1], [field_terminator, record_terminator]])
  if not marc.is_sound(record) or not has_usual_head(record) { return none }

  // If the last field is empty, those before it may spell a sound record, which has to come out.
  if marc.has_sound_start(bytes, size) { none } else { record }
}

// A spoiled code or tag is other damage, though the numbers all agree.
fn has_usual_head(record: [u8]) -> Bool {
  claim result == rules.has_usual_head(record)

  base = marc.base_address(record) else return false
  marc.leader_size < base <= record.size
    and record[6] is 'a'..='z'
    and record[10..].starts_with("22")
    and record[20..].starts_with("450")
    and every at in marc.leader_size..base - 1 {
      at % marc.entry_size >= 3 or record[at].is_digit() or record[at].is_letter()
    }
}

// If the stretch begins with such a record, returns it as it's usually written: with a terminator
// for its last field, and a length that counts both. It's one byte longer, and its text hasn't
// moved.
pub fn with_both_terminators(stretch: [u8]) -> List<u8>? fails Reason {
  claim if succeeds and result is some(both) { hides_no_terminator(both, stretch) }

  declared = try marc.record_length(stretch)
  ends = possible_ends(stretch).filter(end => closes_last_field(stretch, declared, end))
  end = try ends.first()
  if declared == marc.max_record_size { fail :too_long }

  // If the lengths fit an earlier one too, nothing says whether the text between is the record's.
  if ends.any(other => cuts.skip_terminators(stretch, other) < end) { fail :no_fit }

  terminators = stretch[end..cuts.skip_terminators(stretch, end)]
  concat([(declared + 1).zero_pad(5), stretch[5..end], [field_terminator], terminators])
}

// The rewritten record is at most a byte longer, and has a terminator wherever the stretch does. So
// a directory that it has is the stretch's too.
pub spec fn hides_no_terminator(both: [u8], stretch: [u8]) -> Bool {
  1 < both.size <= stretch.size + 1
    and rules.is_terminator(both[both.size - 1])
    and every at in 0..both.size - 1 {
      if rules.is_terminator(stretch[at]) { rules.is_terminator(both[at]) }
    }
}

// Takes the added byte back out of a reading of the rewritten record.
pub fn in_stretch(reading: Reading, rewritten: [u8]) -> Reading {
  require not rewritten.is_empty()

  // Only the record's end can lie past that byte, and with it an empty last field.
  size = rewritten.size - 1
  fields = reading.fields.map(field => Field {
    ..field,
    start: min(field.start, size),
    end: min(field.end, size),
  })

  Reading { fields, size: min(reading.size, size) }
}

// The first record terminator may be a stray, and the last may belong to whatever follows the
// record.
fn possible_ends(stretch: [u8]) -> List<Size> {
  claim every end in result { stretch.get(end) == record_terminator }

  first = stretch.find(record_terminator) else return []
  last = stretch.find_last(record_terminator) else return []
  if first == last { return [first] }

  // Within one field the last goes first, so that a stray doesn't cut off the text.
  if stretch[first..last].has(field_terminator) { [first, last] } else { [last, first] }
}

fn closes_last_field(stretch: [u8], declared: Number, end: Size) -> Bool {
  require end < stretch.size

  record = stretch[..end + 1]
  start = (record.find_last(field_terminator) else return false) + 1
  field = record[start..]
  strays = field.count(marc.is_terminator) - 1

  // The field's length is only read as characters if the record's can be. In bytes, the same number
  // may say that the last of the text stands in a terminator's place.
  if has_final_entry(record, declared, characters_in(field) - strays)
      and declared == characters_in(record) - strays {
    return true
  }

  // Other damage may have changed the record's size, but then no more text may follow.
  has_final_entry(record, declared, field.size - strays)
    and (declared == record.size or stretch[record.size..].all(framing.is_padding))
}

// Says whether an entry of that length runs to the record's declared end, and so leaves no room for
// a separate record terminator.
fn has_final_entry(record: [u8], declared: Number, length: Int) -> Bool {
  for count in directory.entry_counts(record) {
    // An empty last field ends like any ordinary record, so a terminator has to be missing too.
    if length == 1 and record.count(byte => byte == field_terminator) > count { continue }

    base = marc.entry_at(count) + 1
    for index in 0..count {
      if marc.field_length(record, index) != length { continue }
      if marc.field_position(record, index) == declared - base - length { return true }
    }
  }

  false
}

proof fn whole_is_determined(bytes: [u8], whole: [u8]) {
  require rules.shares_terminator(bytes, whole)

  claim whole.size <= 99_999
  claim whole == zero_padded(whole.size, 5) + bytes[5..whole.size - 2] + [0x1e, 0x1d]

  five_digits(whole[..5])
  padded = zero_padded(whole.size, 5)
  prove padded.size == 5 and padded.parse_digits(10) == whole.size
  five_digits(padded)
}

proof fn five_digits(digits: [u8]) {
  require digits.size == 5, digits.parse_digits(10) is not none

  claim every digit in digits { digit.is_digit() }
  claim digits.parse_digits(10) is some(number)
    and number
      == 10_000 * digit_at(digits, 0)
        + 1000 * digit_at(digits, 1)
        + 100 * digit_at(digits, 2)
        + 10 * digit_at(digits, 3)
        + digit_at(digits, 4)
}

spec fn digit_at(digits: [u8], at: Int) -> Int { Int(digits.get(at) else '0') - Int('0') }

pub proof fn whole_record_keeps_text(bytes: [u8], whole: [u8]) {
  require rules.shares_terminator(bytes, whole)

  claim rules.keeps_text(bytes[..whole.size - 1], whole)

  end = rules.number(whole, 12, 5) - 1
  fields = whole[end..whole.size - 2]
  prove bytes[..whole.size - 1][end..] == fields + [0x1d]
}
