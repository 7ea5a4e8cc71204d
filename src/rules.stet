// What the claims mean by a sound record and by unchanged text. It's written from the format, and
// uses none of the library's code or constants, so that one slip can't change both.

// The number that's written in `width` digits, or -1 if there's none.
pub spec fn number(bytes: [u8], at: Int, width: Int) -> Int {
  if not 0 <= at <= at + width <= bytes.size { return -1 }
  bytes[at..at + width].parse_digits(10) else -1
}

pub spec fn length_of(record: [u8], entry: Int) -> Int { number(record, 24 + 12 * entry + 3, 4) }
pub spec fn position_of(record: [u8], entry: Int) -> Int { number(record, 24 + 12 * entry + 7, 5) }

pub spec fn is_terminator(byte: u8) -> Bool { byte == 0x1d or byte == 0x1e }

// The bytes in that range end with a field terminator, and have no other terminator.
pub spec fn closed(record: [u8], from: Int, to: Int) -> Bool {
  0 <= from < to <= record.size
    and record[to - 1] == 0x1e
    and every at in from..to - 1 { record[at] != 0x1d and record[at] != 0x1e }
}

// The entry points to just what lies between two field terminators.
pub spec fn names_a_field(record: [u8], base: Int, entry: Int) -> Bool {
  start = base + position_of(record, entry)
  0 < base <= start
    and closed(record, start, start + length_of(record, entry))
    and record[start - 1] == 0x1e
}

pub spec fn total_length(record: [u8], entries: Int) -> Int {
  if entries <= 0 {
    0
  } else {
    total_length(record, entries - 1) + length_of(record, entries - 1)
  }
}

pub spec fn sound(record: [u8]) -> Bool {
  base = number(record, 12, 5)
  entries = (base - 25) / 12
  number(record, 0, 5) == record.size
    and 25 <= base < record.size
    and base == 25 + 12 * entries
    and closed(record, 0, base)
    and record[record.size - 1] == 0x1d
    and (every entry in 0..entries { names_a_field(record, base, entry) })
    and (every a in 0..entries {
      every b in 0..a { position_of(record, a) != position_of(record, b) }
    })
    and base + total_length(record, entries) + 1 == record.size
}

pub spec fn begins_sound(bytes: [u8]) -> Bool {
  size = number(bytes, 0, 5)
  0 <= size <= bytes.size and sound(bytes[..size])
}

// The bytes begin with `whole`, a sound and usual record with fields, except that its record
// terminator stands in for its last field terminator, and its length is one less.
pub spec fn shares_terminator(bytes: [u8], whole: [u8]) -> Bool {
  size = whole.size - 1
  25 < size <= bytes.size
    and sound(whole)
    and has_usual_head(whole)
    and number(bytes, 0, 5) == size
    and bytes[5..size - 1] == whole[5..size - 1]
    and bytes[size - 1] == 0x1d
    and whole[size - 1] == 0x1e
}

// The leader has a letter for the type of record and MARC's fixed codes, and the tags are letters
// and digits.
pub spec fn has_usual_head(record: [u8]) -> Bool {
  base = number(record, 12, 5)
  25 <= base <= record.size
    and record[6] is 'a'..='z'
    and appears_at(record, "22", 10)
    and appears_at(record, "450", 20)
    and every at in 24..base - 1 {
      is_number_column(at) or record[at].is_digit() or record[at].is_letter()
    }
}

// The record that ends at `end` has no sound one beginning in it, and no later terminator could
// belong to it. The first, if there is one, is a field terminator some way on, as the next record's
// would be.
pub spec fn ends_plainly(bytes: [u8], end: Int) -> Bool {
  0 <= end <= bytes.size
    and (every at in 0..end { not begins_sound(bytes[at..]) })
    and every at in end..bytes.size {
      if is_terminator(bytes[at])
          and every earlier in end..at { not is_terminator(bytes[earlier]) } {
        at > end and bytes[at] == 0x1e
      }
    }
}

// A control character that's neither text nor a terminator.
pub spec fn can_stand_in(byte: u8) -> Bool { not is_text(byte) and not is_terminator(byte) }

// The bytes begin with `whole`, a sound record, except that its field terminators have all become
// one such character, which it has nowhere else.
pub spec fn has_stand_ins(bytes: [u8], whole: [u8]) -> Bool {
  stand_in = bytes.get(number(whole, 12, 5) - 1) else return false
  whole.size <= bytes.size and sound(whole) and can_stand_in(stand_in) and every at, byte in whole {
    byte != stand_in and bytes[at] == if byte == 0x1e { stand_in } else { byte }
  }
}

// The bytes are `whole`, a sound record, except that each of its field terminators has become CR
// LF, or each is followed by a line feed.
pub spec fn has_pairs(bytes: [u8], whole: [u8]) -> Bool {
  sound(whole) and (bytes == paired(whole, 0x0d) or bytes == paired(whole, 0x1e))
}

pub spec fn paired(bytes: [u8], opener: u8) -> [u8] {
  last = bytes.last() else return []
  paired(bytes[..bytes.size - 1], opener) + if last == 0x1e { [opener, 0x0a] } else { [last] }
}

// The bytes begin with a record that has one such character where its base address says that the
// directory ends, one after each field, and no other. Its only terminator is the record terminator
// that follows the last. Its lengths and positions may be anything.
pub spec fn has_one_stand_in_each(bytes: [u8]) -> Bool {
  end = number(bytes, 12, 5) - 1
  last = (bytes.find_where(byte => is_terminator(byte)) else 0) - 1
  36 <= end < last
    and end % 12 == 0
    and (every at in 0..end { is_text(bytes[at]) })
    and can_stand_in(bytes[end])
    and bytes[end + 1..last + 1].count(byte => byte == bytes[end]) == (end - 24) / 12
    and bytes[last] == bytes[end]
    and bytes[last + 1] == 0x1d
}

pub spec fn replacing(bytes: [u8], stand_in: u8) -> [u8] {
  bytes.map(byte => if byte == stand_in { u8(0x1e) } else { byte })
}

// The original's directory is closed by such a character, and the record's fields are just what
// lies between one of those and the next, less stray record terminators.
pub spec fn is_cut_at_stand_ins(original: [u8], record: [u8]) -> Bool {
  end = number(record, 12, 5) - 1
  0 <= end < min(original.size, record.size)
    and can_stand_in(original[end])
    and record[end..record.size - 1].is_prefix_of(
      replacing(original[end..], original[end]).filter(byte => byte != 0x1d)
    )
}

// The original's directory is closed by such a character, and the record's fields hold none. Each
// has just the text that lies between one of those and the next.
pub spec fn keeps_text_between_stand_ins(original: [u8], record: [u8]) -> Bool {
  end = number(record, 12, 5) - 1
  if not 0 <= end < min(original.size, record.size) { return false }
  fields = record[end..record.size - 1]
  can_stand_in(original[end])
    and not fields.has(original[end])
    and text_and_field_terminators(fields)
      .is_prefix_of(text_and_field_terminators(replacing(original[end..], original[end])))
}

pub spec fn text_and_field_terminators(bytes: [u8]) -> [u8] {
  bytes.filter(byte => is_text(byte) or byte == 0x1e)
}

// The bytes that MARC allows in a field: all but the control characters, apart from the subfield
// delimiter and the escape.
pub spec fn is_text(byte: u8) -> Bool { byte >= 0x1f or byte == 0x1b }

// What a loader may ignore: NULs, tabs, line feeds, carriage returns, 0x1A, blanks and terminators.
pub spec fn is_padding(bytes: [u8]) -> Bool {
  every byte in bytes {
    byte is 0x00 | 0x09 | 0x0a | 0x0d | 0x1a | 0x20 | 0x1d | 0x1e
  }
}

// The bytes that follow a field close it: they have a field terminator, or they end with the record
// terminator and have a line feed, or the like, before it.
pub spec fn closes_a_field(bytes: [u8]) -> Bool {
  bytes.has(0x1e) or (bytes.last() == 0x1d and any byte in bytes { can_stand_in(byte) })
}

// The field has enough bytes for that length, which counts a terminator, before any padding.
pub spec fn reaches_length(field: [u8], length: Int) -> Bool {
  length <= 1 or any at in max(length - 2, 0)..field.size { not is_padding(field[at..at + 1]) }
}

pub spec fn text_of(bytes: [u8]) -> [u8] { bytes.filter(byte => is_text(byte)) }

// That byte of a leader or a directory is a digit of a length or a position.
pub spec fn is_number_column(at: Int) -> Bool {
  at < 5 or 12 <= at < 17 or (at >= 24 and at % 12 >= 3)
}

// The leader's codes and the tags are as they were, and so is all the text after them.
pub spec fn keeps_text(original: [u8], repaired: [u8]) -> Bool {
  end = number(repaired, 12, 5) - 1
  24 <= end <= min(original.size, repaired.size)
    and (every at in 0..end { is_number_column(at) or repaired[at] == original[at] })
    and text_of(repaired[end..]) == text_of(original[end..])
}

// The entry's field is just those bytes and a terminator.
pub spec fn has_field(record: [u8], entry: Int, content: [u8]) -> Bool {
  length_of(record, entry) == content.size + 1
    and appears_at(record, content, number(record, 12, 5) + position_of(record, entry))
}

// What a repair may replace with a field terminator: other terminators, and before them one control
// character, if that stands in the place of a field terminator that's missing.
pub spec fn is_gap(bytes: [u8]) -> Bool {
  every at, byte in bytes {
    is_terminator(byte) or (at == 0 and not is_text(byte) and not bytes.has(0x1e))
  }
}

// The list has each of that many entries once.
pub spec fn is_order(order: [Size], entries: Int) -> Bool {
  order.size == entries and (every entry in order { entry < entries }) and every a in 0..entries {
    every b in 0..a { order[a] != order[b] }
  }
}

pub proof fn text_of_join(a: [u8], b: [u8]) { claim text_of(a + b) == text_of(a) + text_of(b) }

pub proof fn text_of_none(bytes: [u8]) {
  require every byte in bytes { not is_text(byte) }
  claim text_of(bytes).size == 0
}

pub proof fn terminators_are_not_text(bytes: [u8]) {
  claim text_of(bytes.filter(byte => byte != 0x1d and byte != 0x1e)) == text_of(bytes)

  if bytes.size > 0 { terminators_are_not_text(bytes[..bytes.size - 1]) }
}

// The bytes are alike, except that `b` may have a field terminator where `a` has a stand-in.
pub spec fn restores(a: [u8], b: [u8]) -> Bool {
  a.size == b.size
    and every at in 0..a.size { a[at] == b[at] or (can_stand_in(a[at]) and b[at] == 0x1e) }
}

pub proof fn stand_ins_are_not_text(a: [u8], b: [u8]) {
  require restores(a, b)
  claim text_of(a) == text_of(b)

  if a.size > 0 { stand_ins_are_not_text(a[..a.size - 1], b[..b.size - 1]) }
}
