// The layout of a MARC record, and the test of whether one is sound.
//
// A record is a 24-byte leader, a directory of 12-byte entries, a field terminator, the fields with
// a field terminator after each, and a record terminator. The leader gives the record's length, and
// the base address, which is where the fields begin. An entry gives a field's tag, its length with
// its terminator, and its position from the base address.

import ./rules

pub const record_terminator: u8 = 0x1d
pub const field_terminator: u8 = 0x1e
pub const subfield_delimiter: u8 = 0x1f

// It begins a change of character set in MARC-8.
const escape: u8 = 0x1b

pub const leader_size = 24
pub const entry_size = 12

// The most that a field's four digits and a record's five can say.
pub const max_field_length = 9_999
pub const max_record_size = 99_999

// A length or a position, as a leader or a directory gives it.
pub type Number = Int where 0 <= it <= max_record_size

pub fn is_terminator(byte: u8) -> Bool { byte == record_terminator or byte == field_terminator }

// Says whether a byte can be catalog text. MARC allows no other control characters in a field.
pub fn is_text(byte: u8) -> Bool { byte >= ' ' or byte == subfield_delimiter or byte == escape }

// Each of these is none if its digits can't be read.
pub fn record_length(record: [u8]) -> Number? { number_at(record, 0, 5) }
pub fn base_address(record: [u8]) -> Number? { number_at(record, 12, 5) }

pub fn field_length(record: [u8], index: Size) -> Number? {
  number_at(record, entry_at(index) + 3, 4)
}

pub fn field_position(record: [u8], index: Size) -> Number? {
  number_at(record, entry_at(index) + 7, 5)
}

// Returns where a directory entry begins.
pub fn entry_at(index: Size) -> Int { leader_size + entry_size * index }

pub fn tag(record: [u8], index: Size) -> [u8] {
  require entry_at(index) + entry_size <= record.size

  record[entry_at(index)..entry_at(index) + 3]
}

fn number_at(bytes: [u8], at: Int, width: Int) -> Number? {
  require 0 <= width <= 5 and at <= Int.max_value() - width

  claim (result else -1) == rules.number(bytes, at, width)
  claim if result is some(number) { 0 <= number <= 99_999 }

  (try bytes.slice(at, at + width)).parse_digits_max(10, max_record_size)
}

// Returns the size of the sound record that the bytes begin with, if they begin with one.
pub fn sound_size(bytes: [u8]) -> Int? {
  claim (result is not none) == rules.begins_sound(bytes)
  claim if result is some(size) { size == rules.number(bytes, 0, 5) }

  size = try record_length(bytes)
  if is_sound(try bytes.slice(0, size)) { size } else { none }
}

// Says whether a sound record begins in the first `end` bytes.
pub fn has_sound_start(bytes: [u8], end: Size) -> Bool {
  require end <= bytes.size

  claim result == any at in 0..end { rules.begins_sound(bytes[at..]) }

  for at in 0..end {
    if sound_size(bytes[at..]) is not none { return true }
  }

  false
}

// A record is sound if its lengths, its directory and its terminators all agree. The fields may be
// stored in any order, but each byte of them has to belong to exactly one entry.
pub fn is_sound(record: [u8]) -> Bool {
  claim result == rules.sound(record)

  if record_length(record) != record.size or record.last() != record_terminator { return false }
  base = base_address(record) else return false
  if base <= leader_size or base >= record.size { return false }
  count = (base - 1 - leader_size) / entry_size
  if base != entry_at(count) + 1 or not is_closed(record[..base]) { return false }

  var positions = Set<Int>(), total = 0
  for index in 0..count {
    invariant total == rules.total_length(record, index)
    invariant every done in 0..index { rules.names_a_field(record, base, done) }
    invariant every done in 0..index { positions.has(rules.position_of(record, done)) }
    invariant every seen in positions {
      any done in 0..index { seen == rules.position_of(record, done) }
    }

    invariant every a in 0..index {
      every b in 0..a { rules.position_of(record, a) != rules.position_of(record, b) }
    }

    length = field_length(record, index) else return false
    position = field_position(record, index) else return false
    field = record.slice(base + position, base + position + length) else return false
    if record[base + position - 1] != field_terminator or not is_closed(field) { return false }
    if positions.has(position) { return false }
    positions.add(position)
    total += length
  }

  base + total + 1 == record.size
}

// Says whether the bytes end with a field terminator, and have no other terminator.
fn is_closed(bytes: [u8]) -> Bool {
  bytes.last() == field_terminator and not bytes[..bytes.size - 1].any(is_terminator)
}

pub fn is_tag(bytes: [u8]) -> Bool { bytes.all(byte => byte.is_digit() or byte.is_letter()) }

pub fn looks_like_number(bytes: [u8]) -> Bool { bytes.all(byte => byte.is_digit() or byte == ' ') }

// Says whether twelve bytes could be a directory entry, whose numbers may be wrong or blank.
pub fn looks_like_entry(entry: [u8]) -> Bool {
  require entry.size == entry_size

  is_tag(entry[..3]) and looks_like_number(entry[3..])
}
