// Recognizes a record whose field terminators have all become one other control character, such as
// a line feed. That character is their stand-in.

part proofs/stand_ins

import ./directory
import ./framing
import ./marc { entry_at, entry_size, field_terminator, record_terminator }
import ./rules

// Says whether a byte is a control character that can be taken for a spoiled terminator.
pub fn can_stand_in(byte: u8) -> Bool { not marc.is_text(byte) and not marc.is_terminator(byte) }

// If the bytes begin with such a record, and it has no other damage, returns the sound record. All
// its clues agree, so there's nothing to weigh.
pub fn whole_record(bytes: [u8]) -> List<u8>? {
  claim if result is some(record) { rules.has_stand_ins(bytes, record) }
  claim every whole: List<u8> {
    if rules.has_stand_ins(bytes, whole) { result == whole }
  }

  original = try bytes.slice(0, try marc.record_length(bytes))
  stand_in = try original.get(try marc.base_address(bytes) - 1)
  if not can_stand_in(stand_in) or original.last() != record_terminator { return none }
  if original.has(field_terminator) { return none }

  record = replaced(original, stand_in)
  if marc.is_sound(record) { record } else { none }
}

// If the stretch begins with a record that has no field terminator, but just one stand-in for its
// directory and one for each field, returns the stretch with real ones in their places.
pub fn with_terminators(stretch: [u8]) -> List<u8>? {
  claim if result is some(restored) { rules.restores(stretch, restored) }
  claim if rules.has_one_stand_in_each(stretch) { result is not none }

  count = try entries_before_control(stretch)
  stand_in = stretch[entry_at(count)]
  if not can_stand_in(stand_in) or stretch[..entry_at(count)].has(stand_in) { return none }

  var last_start = 0, end = entry_at(count) + 1
  for done in 0..count {
    invariant stretch[entry_at(count) + 1..end].count(byte => byte == stand_in) == done

    prove if rules.has_one_stand_in_each(stretch) { stretch[end..].has(stand_in) } by {
      another_stand_in_follows(stretch, entry_at(count), end)
    }

    last_start = end
    end += try stretch[end..].find(stand_in) + 1
  }

  prove if rules.has_one_stand_in_each(stretch) {
    stretch.get(end) == 0x1d and not stretch[..end].has(0x1e)
  } by {
    stand_ins_are_counted(stretch, entry_at(count), end)
  }

  // What follows the record terminator isn't the record's, and nor is padding before it.
  (rest, after) = stretch[end..].cut(record_terminator)
  text_at = rest.find_where(byte => not framing.is_padding(byte)) else rest.size
  if stretch[..end + rest.size].has(field_terminator) or rest[text_at..].has(stand_in) {
    return none
  }

  is_ended = text_at == rest.size and after is not none
  if not is_ended and is_past_end(stretch, last_start, end, count - 1) { return none }
  replaced(stretch[..end], stand_in) + stretch[end..]
}

// Returns each number of entries that the directory can be read with, once its stand-in is
// replaced.
pub fn entry_counts(stretch: [u8]) -> List<Size> {
  claim every count in result { directory.has_directory(stretch, count) }

  restored = with_terminators(stretch) else return directory.entry_counts(stretch)
  directory.entry_counts(restored)
}

// No tag begins with a control character, so the first in such a place may close the directory.
pub fn entries_before_control(stretch: [u8]) -> Size? {
  claim if result is some(count) { 36 <= entry_at(count) < stretch.size }
  claim if rules.has_one_stand_in_each(stretch) {
    result is some(count) and entry_at(count) + 1 == rules.number(stretch, 12, 5)
  }

  var are_entries = true
  for count in 1..(stretch.size - 1) / entry_size - 1 {
    end = entry_at(count)
    are_entries = are_entries and marc.looks_like_entry(stretch[end - entry_size..end])
    if marc.is_text(stretch[end]) { continue }
    return if are_entries or marc.base_address(stretch) == end + 1 { count } else { none }
  }

  none
}

// A line break or a tape's fill can make up for a stand-in that's missing. The last field seems to
// run from `start` to `end`, with no record terminator after it. Says whether its stand-in lies
// past the record's end instead.
fn is_past_end(stretch: [u8], start: Size, end: Size, entry: Size) -> Bool {
  require 0 < start < end <= stretch.size

  // A record that has lost one ends a byte short of its length.
  if stretch[start] == record_terminator and marc.record_length(stretch) == start + 2 {
    return true
  }

  framing.is_padding(stretch[end - 1])
    and not marc.is_text(stretch[end - 2])
    and marc.field_length(stretch, entry) != end - start
}

fn replaced(bytes: [u8], stand_in: u8) -> List<u8> {
  claim result == rules.replacing(bytes, stand_in)

  bytes.map(byte => if byte == stand_in { field_terminator } else { byte })
}

// Says whether the repaired record is cut at each of the stretch's stand-ins, and nowhere else.
pub fn keeps_cuts(stretch: [u8], record: [u8]) -> Bool {
  claim result == rules.is_cut_at_stand_ins(stretch, record)

  end = (marc.base_address(record) else return false) - 1
  stand_in = stretch.get(end) else return false
  fields = record.slice(end, record.size - 1) else return false
  can_stand_in(stand_in)
    and replaced(stretch[end..], stand_in)
      .filter(byte => byte != record_terminator)
      .starts_with(fields)
}

// Says whether each of the record's fields has just the text between two of the stretch's
// stand-ins, and holds none. Unlike a repair, a ruling may drop other control characters.
pub fn keeps_text_in_place(stretch: [u8], record: [u8]) -> Bool {
  claim result == rules.keeps_text_between_stand_ins(stretch, record)

  end = (marc.base_address(record) else return false) - 1
  stand_in = stretch.get(end) else return false
  fields = record.slice(end, record.size - 1) else return false
  can_stand_in(stand_in)
    and not fields.has(stand_in)
    and text_and_cuts(replaced(stretch[end..], stand_in)).starts_with(text_and_cuts(fields))
}

fn text_and_cuts(bytes: [u8]) -> List<u8> {
  claim result == rules.text_and_field_terminators(bytes)

  bytes.filter(byte => marc.is_text(byte) or byte == field_terminator)
}
