// Writes the record that a reviewer says a stretch holds. The reviewer may be wrong about where the
// fields lie, and this module sees to it that no catalog text is lost, repeated or changed even so.

part proofs/rulings

import ./framing
import ./marc { entry_at, field_terminator }
import ./preparation
import ./reason { Reason }
import ./rebuild { Field, Reading }
import ./repair { Repair }
import ./rules
import ./stand_ins

// Some bytes of a stretch. Any numbers may be given, and a ruling is refused if they don't fit.
pub data Range { start: Int, size: Int }

pub data Ruling {
  // How many of the stretch's first bytes the record covers.
  covered: Int,
  // Each entry's field, in the directory's order. Any terminators in a range are dropped.
  ranges: List<Range>,
}

// A ruling is refused for the first of these that applies.
pub table Refusal | explanation: Str {
  sound_record    | "a sound record begins in the stretch"
  wrong_count     | "the directory can't be read with that many entries"
  out_of_place    | "it covers more than the stretch, or a range is out of bounds or overlaps another"
  text_left_out   | "some of the covered text is in no range"
  too_long        | "a field or the record would be longer than MARC's digits can say"
}

// What a ruling makes of a stretch.
pub data Ruled {
  repair: Repair,
  // It's none if the record covers the whole stretch.
  rest: Rest?,
}

// The bytes past those that a ruling covers, and why they're quarantined.
pub data Rest { original: List<u8>, reason: Reason }

spec fn Range.end(self) -> Int { @start + @size }

// The range's bytes, less terminators.
spec fn Range.content(self, stretch: [u8]) -> [u8] {
  if not 0 <= @start <= @end() <= stretch.size { return [] }
  stretch[@start..@end()].filter(byte => byte != 0x1d and byte != 0x1e)
}

// It covers no more than the stretch, and its ranges lie apart in the covered bytes after the
// directory.
pub spec fn Ruling.is_in_place(self, stretch: [u8]) -> Bool {
  24 + 12 * @ranges.size <= @covered <= stretch.size
    and (every range in @ranges {
      24 + 12 * @ranges.size <= range.start <= range.end() <= @covered
    })
    and every a in 0..@ranges.size {
      every b in 0..a {
        @ranges[a].end() <= @ranges[b].start or @ranges[b].end() <= @ranges[a].start
      }
    }
}

pub spec fn Ruling.leaves_out_text(self, stretch: [u8]) -> Bool {
  any at in 24 + 12 * @ranges.size..min(@covered, stretch.size) {
    rules.is_text(stretch[at]) and not any range in @ranges { range.start <= at < range.end() }
  }
}

// The record has just those entries. Each has its range's bytes, in the order of their starts.
pub spec fn Ruling.is_followed(self, stretch: [u8], record: [u8]) -> Bool {
  rules.number(record, 12, 5) == 25 + 12 * @ranges.size
    and (every entry, range in @ranges { rules.has_field(record, entry, range.content(stretch)) })
    and every a in 0..@ranges.size {
      every b in 0..@ranges.size {
        if @ranges[a].start < @ranges[b].start {
          rules.position_of(record, a) < rules.position_of(record, b)
        }
      }
    }
}

// Unless it's empty, the field that's stored last is closed, or is no shorter than its entry says.
pub spec fn Ruling.keeps_last_field(self, stretch: [u8]) -> Bool {
  @is_in_place(stretch) and every entry, range in @ranges {
    if range.size > 0 and every other in @ranges { other.start <= range.start } {
      rules.closes_a_field(stretch[range.end()..@covered])
        or rules.reaches_length(stretch[range.start..range.end()], rules.length_of(stretch, entry))
    }
  }
}

// The rest is all that lies past the covered bytes, and is called padding just when it is.
pub spec fn Ruled.keeps_rest(self, stretch: [u8], covered: Int) -> Bool {
  rest = @rest else return covered == stretch.size
  0 <= covered < stretch.size
    and rest.original == stretch[covered..]
    and if rules.is_padding(rest.original) {
      rest.reason is :padding
    } else {
      rest.reason is :no_leader
    }
}

pub fn apply(stretch: [u8], ruling: Ruling) -> Ruled fails Refusal {
  claim if succeeds {
    ruling.is_in_place(stretch)
      and rules.sound(result.repair.record)
      and rules.keeps_text(stretch[..ruling.covered], result.repair.record)
  }

  claim if succeeds { ruling.is_followed(stretch, result.repair.record) }
  claim if succeeds { result.keeps_rest(stretch, ruling.covered) }
  claim (fails :sound_record) == any at in 0..stretch.size { rules.begins_sound(stretch[at..]) }
  claim if fails :out_of_place { not ruling.is_in_place(stretch) }
  claim if fails :text_left_out {
    ruling.is_in_place(stretch) and ruling.leaves_out_text(stretch)
  }

  if marc.has_sound_start(stretch, stretch.size) { fail :sound_record }
  if not preparation.entry_counts(stretch).has(ruling.ranges.size) { fail :wrong_count }
  reading = reading_of(ruling, stretch) else fail :out_of_place

  covered = stretch[..reading.size]
  cleared = with_clear_gaps(covered, ruling.ranges) else fail :text_left_out
  record = rebuild.rebuild(cleared, reading) catch _ { fail :too_long }
  proof stand_ins.keeps_text(covered, cleared, record)
  proof ruling_is_followed(stretch, cleared, ruling, reading, record)
  changes = rebuild.changes(covered, record, reading.fields.size)
  Ruled { repair: Repair { record, changes }, rest: rest_of(stretch[reading.size..]) }
}

// Puts the ranges in the order of their starts. It's none if they're out of place.
pub fn reading_of(ruling: Ruling, stretch: [u8]) -> Reading? {
  claim (result is not none) == ruling.is_in_place(stretch)
  claim if result is some(reading) {
    reading.size == ruling.covered
      and reading.lies_in(stretch)
      and has_ranges(reading.fields, ruling.ranges)
  }

  directory_end = entry_at(ruling.ranges.size)
  size = ruling.covered
  if not directory_end <= size <= stretch.size { return none }

  var fields = List<Field>()
  for entry, range in ruling.ranges {
    invariant fields.size == entry
    invariant every i, field in fields {
      field.entry == i
        and field.start == ruling.ranges[i].start
        and field.end == ruling.ranges[i].end()
    }

    if not (directory_end <= range.start <= size and 0 <= range.size <= size - range.start) {
      return none
    }

    fields.push(Field { entry, start: range.start, end: range.start + range.size })
  }

  // An empty field goes before another that has its start.
  fields.sort_by(field => (field.start, field.end))
  if any i in 1..fields.size { fields[i - 1].end > fields[i].start } { return none }
  proof ranges_lie_apart(fields, ruling.ranges)
  Reading { fields, size }
}

// A repair may only drop a control character in a terminator's place, but a reviewer may leave out
// any that isn't text. Returns the bytes with terminators for those, or none if text is left out.
fn with_clear_gaps(covered: [u8], ranges: [Range]) -> List<u8>? {
  proved require every range in ranges { 0 <= range.start <= range.end() <= covered.size }

  claim (result is none)
    == any at in 0..covered.size { rules.is_text(covered[at]) and not is_given(ranges, at) }
  claim if result is some(cleared) {
    rules.restores(covered, cleared) and every at in 0..covered.size {
      if is_given(ranges, at) { cleared[at] == covered[at] }
    }
  }

  var is_kept = List.filled_by(covered.size, at => at < entry_at(ranges.size))
  for done, range in ranges {
    invariant every at in 0..covered.size {
      is_kept[at]
        == (at < 24 + 12 * ranges.size
          or any i in 0..done { ranges[i].start <= at < ranges[i].end() })
    }

    is_kept[range.start..range.start + range.size].fill(true)
  }

  if any at, byte in covered { marc.is_text(byte) and not is_kept[at] } { return none }

  List.filled_by(covered.size, at => {
    if is_kept[at] or marc.is_terminator(covered[at]) { covered[at] } else { field_terminator }
  })
}

fn rest_of(bytes: [u8]) -> Rest? {
  if bytes.is_empty() { return none }
  Rest {
    original: bytes,
    reason: if framing.is_all_padding(bytes) { :padding } else { :no_leader },
  }
}
