// Writes the record that a reviewer says a stretch holds. The reviewer may be wrong about where the
// fields lie, and this module sees to it that no catalog text is lost, repeated or changed even so.

import ./directory
import ./framing
import ./marc { entry_at, field_terminator }
import ./reason { Reason }
import ./rebuild { Field, Reading }
import ./repair { Repair }
import ./stand_ins

// Some bytes of a stretch. Any numbers may be given, and a ruling is refused if they don't fit.
pub data Range { start: Int, size: Int }

pub data Ruling {
  // How many of the stretch's first bytes the record covers.
  covered: Int,
  // Each entry's field, in the directory's order. Any terminators in a range are dropped.
  ranges: List<Range>,
}

// A ruling is refused for the first of these that applies.
pub table Refusal | explanation: Str {
  sound_record    | "a sound record begins in the stretch"
  wrong_count     | "the directory can't be read with that many entries"
  out_of_place    | "it covers more than the stretch, or a range is out of bounds or overlaps another"
  text_left_out   | "some of the covered text is in no range"
  too_long        | "a field or the record would be longer than MARC's digits can say"
}

// What a ruling makes of a stretch.
pub data Ruled {
  repair: Repair,
  // It's none if the record covers the whole stretch.
  rest: Rest?,
}

// The bytes past those that a ruling covers, and why they're quarantined.
pub data Rest { original: List<u8>, reason: Reason }

pub fn apply(stretch: [u8], ruling: Ruling) -> Ruled fails Refusal {
  if marc.has_sound_start(stretch, stretch.size) { fail :sound_record }
  if not entry_counts(stretch).has(ruling.ranges.size) { fail :wrong_count }
  reading = reading_of(ruling, stretch) else fail :out_of_place

  covered = stretch[..reading.size]
  cleared = with_clear_gaps(covered, reading.fields) else fail :text_left_out
  record = rebuild.rebuild(cleared, reading) catch _ { fail :too_long }
  changes = rebuild.changes(covered, record, reading.fields.size)
  Ruled { repair: Repair { record, changes }, rest: rest_of(stretch[reading.size..]) }
}

// Returns each number of entries that a repair could read the directory with.
pub fn entry_counts(stretch: [u8]) -> List<Size> {
  restored = stand_ins.with_terminators(stretch) else return directory.entry_counts(stretch)
  directory.entry_counts(restored)
}

// Puts the ranges in the order of their starts. It's none if they're out of place.
fn reading_of(ruling: Ruling, stretch: [u8]) -> Reading? {
  directory_end = entry_at(ruling.ranges.size)
  size = ruling.covered
  if not directory_end <= size <= stretch.size { return none }

  var fields = List<Field>()
  for entry, range in ruling.ranges {
    if not (directory_end <= range.start <= size and 0 <= range.size <= size - range.start) {
      return none
    }

    fields.push(Field { entry, start: range.start, end: range.start + range.size })
  }

  // An empty field goes before another that has its start.
  fields.sort_by(field => (field.start, field.end))
  if any i in 1..fields.size { fields[i - 1].end > fields[i].start } { return none }
  Reading { fields, size }
}

// A repair may only drop a control character in a terminator's place, but a reviewer may leave out
// any that isn't text. Returns the bytes with terminators for those, or none if text is left out.
fn with_clear_gaps(covered: [u8], fields: [Field]) -> List<u8>? {
  var is_kept = List.filled_by(covered.size, at => at < entry_at(fields.size))
  for field in fields { is_kept[field.start..field.end].fill(true) }
  if any at, byte in covered { marc.is_text(byte) and not is_kept[at] } { return none }

  List.filled_by(covered.size, at => {
    if is_kept[at] or marc.is_terminator(covered[at]) { covered[at] } else { field_terminator }
  })
}

fn rest_of(bytes: [u8]) -> Rest? {
  if bytes.is_empty() { return none }
  Rest {
    original: bytes,
    reason: if framing.is_all_padding(bytes) { :padding } else { :no_leader },
  }
}
