// Why a record that's rebuilt from a ruling's sorted ranges is the one that the ruling describes.

part of rulings

// The fields are the ranges, in any order.
spec fn has_ranges(fields: [Field], ranges: [Range]) -> Bool {
  fields.size == ranges.size and rebuild.covers_entries(fields) and every field in fields {
    field.start == ranges[field.entry].start and field.end == ranges[field.entry].end()
  }
}

// That byte is in the leader, the directory or a range.
spec fn is_given(ranges: [Range], at: Int) -> Bool {
  at < 24 + 12 * ranges.size or any range in ranges { range.start <= at < range.end() }
}

spec fn are_in_order(fields: [Field]) -> Bool {
  (every field in fields { field.start <= field.end })
    and every i in 1..fields.size { fields[i - 1].end <= fields[i].start }
}

proof fn comes_before(fields: [Field], a: Int, b: Int) {
  require are_in_order(fields), 0 <= a < b < fields.size
  decreases b

  claim fields[a].end <= fields[b].start

  if a < b - 1 { comes_before(fields, a, b - 1) }
}

proof fn ranges_lie_apart(fields: [Field], ranges: [Range]) {
  require has_ranges(fields, ranges), are_in_order(fields)

  claim every a in 0..ranges.size {
    every b in 0..a {
      ranges[a].end() <= ranges[b].start or ranges[b].end() <= ranges[a].start
    }
  } by {
    first = rebuild.place_of(fields, a)
    second = rebuild.place_of(fields, b)
    comes_before(fields, min(first, second), max(first, second))
  }
}

pub proof fn latest_is_last(fields: [Field], ranges: [Range], entry: Int) {
  require has_ranges(fields, ranges), are_in_order(fields), 0 <= entry < ranges.size
  require ranges[entry].size > 0, every other in ranges { other.start <= ranges[entry].start }

  claim fields[fields.size - 1].entry == entry

  place = rebuild.place_of(fields, entry)
  if place < fields.size - 1 { comes_before(fields, place, fields.size - 1) }
}

proof fn is_stored_before(record: [u8], fields: [Field], a: Int, b: Int) {
  require 0 <= a <= b < fields.size
  require every i in 1..fields.size {
    rules.position_of(record, fields[i - 1].entry) < rules.position_of(record, fields[i].entry)
  }

  decreases b

  claim a == b
    or rules.position_of(record, fields[a].entry) < rules.position_of(record, fields[b].entry)

  if a < b { is_stored_before(record, fields, a, b - 1) }
}

proof fn ruling_is_followed(
  stretch: [u8],
  cleared: [u8],
  ruling: Ruling,
  reading: Reading,
  record: [u8],
) {
  spec ranges = ruling.ranges
  spec fields = reading.fields

  require has_ranges(fields, ranges), rebuild.keeps_fields(cleared, reading, record)
  require cleared.size <= stretch.size
  require every at in 0..cleared.size {
    if is_given(ranges, at) { cleared[at] == stretch[at] }
  }

  claim ruling.is_followed(stretch, record)

  prove every entry, range in ranges { rules.has_field(record, entry, range.content(stretch)) } by {
    field = fields[rebuild.place_of(fields, entry)]
    prove cleared[field.start..field.end] == stretch[field.start..field.end]
  }

  prove every a in 0..ranges.size {
    every b in 0..ranges.size {
      if ranges[a].start < ranges[b].start {
        rules.position_of(record, a) < rules.position_of(record, b)
      }
    }
  } by {
    first = rebuild.place_of(fields, a)
    second = rebuild.place_of(fields, b)
    if second < first {
      comes_before(fields, second, first)
    } else {
      is_stored_before(record, fields, first, second)
    }
  }
}
