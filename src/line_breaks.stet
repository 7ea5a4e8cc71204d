// Recognizes a record that has a pair of bytes for each field terminator: CR LF, or the terminator
// and a line feed. It's judged as it would be with a lone line feed for each pair.

part proofs/line_breaks

import ./framing
import ./marc { entry_at, field_terminator, record_terminator }
import ./measures { characters_in }
import ./rebuild { Reading }
import ./rules
import ./rulings { Range, Ruling }
import ./stand_ins

// If the bytes begin with such a record, and it has no other damage, returns its size and the sound
// record. Its directory says which pairs are terminators, so there's nothing to weigh.
pub fn whole_record(bytes: [u8]) -> (Size, List<u8>)? {
  claim if result is some((size, record)) {
    0 < size <= min(bytes.size, framing.max_stretch_size)
      and rules.has_pairs(bytes[..size], record)
      and every at in 0..size { not rules.begins_sound(bytes[at..]) }
  }

  base = try marc.base_address(bytes)
  opener = try opener_at(bytes, try Size.of(base - 1))

  // Each byte of the sound record is marked if its numbers say that it's a field terminator.
  var closes = List.filled(try marc.record_length(bytes), false)
  if base > closes.size { return none }
  closes[base - 1] = true
  for entry in 0..(base - 1 - marc.leader_size) / marc.entry_size {
    end = base + (try marc.field_position(bytes, entry)) + (try marc.field_length(bytes, entry))
    if end > closes.size { return none }
    closes[end - 1] = true
  }

  var record = List<u8>(), at = 0
  for is_terminator in closes {
    invariant record.size <= at <= bytes.size and bytes[..at] == rules.paired(record, opener)

    byte = try bytes.get(at)
    if is_terminator {
      if opener_at(bytes, at) != opener { return none }
      record.push(field_terminator)
      at += 2
    } else {
      if byte == field_terminator { return none }
      record.push(byte)
      at += 1
    }
  }

  if at > framing.max_stretch_size or marc.has_sound_start(bytes, at) { return none }
  if marc.is_sound(record) { (at, record) } else { none }
}

// A stretch with a lone line feed for each pair.
pub type Shortened {
  pub readonly bytes: List<u8>,
  // Where each of those bytes, and then their end, lies in the stretch. A pair lies at its start.
  origins: List<Size>,
}

pub spec fn Shortened.origin(self, at: Int) -> Int { @origins.get(at) else -1 }

pub spec fn Shortened.is_made_from(self, stretch: [u8]) -> Bool {
  are_origins(@origins, @bytes, stretch)
}

// Each start of the bytes has just the text of the stretch, as far as its origin.
spec fn are_origins(origins: [Size], bytes: [u8], stretch: [u8]) -> Bool {
  origins.size == bytes.size + 1 and every at, origin in origins {
    at <= origin <= stretch.size
      and rules.text_of(bytes[..at]) == rules.text_of(stretch[..origin])
      and if origin == at { bytes[..at] == stretch[..at] }
  }
}

// It's none unless the stretch begins with such a record.
pub fn shortened(stretch: [u8]) -> Shortened? {
  claim if result is some(lone) {
    lone.is_made_from(stretch) and not rules.has_one_stand_in_each(stretch)
  }

  count = try stand_ins.entries_before_control(stretch)
  start = entry_at(count)
  opener = try opener_at(stretch, start)
  if not are_pairs_terminators(stretch, count, opener) { return none }

  var bytes = List<u8>(), origins: List<Size> = [0], at = 0
  while at < stretch.size {
    invariant are_origins(origins, bytes, stretch) and origins[bytes.size] == at

    if at >= start and opener_at(stretch, at) == opener { at += 1 }
    bytes.push(stretch[at])
    at += 1
    origins.push(at)
  }

  Shortened { bytes, origins }
}

// Returns the first byte of the pair that begins there, if one does.
fn opener_at(bytes: [u8], at: Size) -> u8? {
  first = try bytes.get(at)
  if (first == '\r' or first == field_terminator) and bytes.get(at + 1) == '\n' {
    first
  } else {
    none
  }
}

// A pair closes the directory, but its line feed may just be the first field's first byte. Says
// whether the rest of the record shows otherwise.
fn are_pairs_terminators(stretch: [u8], count: Size, opener: u8) -> Bool {
  require entry_at(count) < stretch.size

  // Whatever follows it, a record may have just the opener for its terminators, or share the last.
  if stretch[entry_at(count) + 1..].cut(record_terminator) is (fields, some(_)) {
    if fields.last() == opener and fields.count(byte => byte == opener) == count { return false }
    if opener == field_terminator and is_whole_if_shared(stretch, fields, count) { return false }
  }

  // With too few pairs, it mustn't have anything else for a terminator.
  pairs = stretch.find_all_bytes([opener, '\n']).size
  pairs > count or pairs == stretch.count(byte => byte == opener or byte == field_terminator)
}

// Says whether the lengths count those line feeds as text, and the record terminator as the last
// field's.
fn is_whole_if_shared(stretch: [u8], fields: [u8], count: Size) -> Bool {
  texts = fields.split(field_terminator).list()
  if texts.size != count { return false }

  sizes = List.filled_by(count, entry => (marc.field_length(stretch, entry) else 0) - 1).sorted()
  size = (marc.record_length(stretch) else return false) - entry_at(count) - 2
  (size == fields.size and sizes == texts.map(text => text.size).sorted())
    or (size == characters_in(fields) and sizes == texts.map(characters_in).sorted())
}

// Says whether there's no pair in that many of the stretch's first bytes.
pub fn Shortened.begins_as_it_did(self, size: Int) -> Bool { @origins.get(size) == size }

// Returns how much of the stretch a reading of the shortened bytes covers. It's none if the reading
// has a pair anywhere but between fields.
pub fn Shortened.covered(self, reading: Reading) -> Size? {
  if not @begins_as_it_did(entry_at(reading.fields.size)) { return none }
  if reading.fields.any(field => @has_pair(field.start, field.end)) { return none }
  @origins.get(reading.size)
}

// Turns a ruling on the shortened bytes into one on the stretch.
pub fn Shortened.lengthen(self, ruling: Ruling) -> Ruling? { moved(ruling, at => @origins.get(at)) }

// Turns a ruling on the stretch into one on the shortened bytes. It's none if a field would hold
// any part of a pair.
pub fn Shortened.shorten(self, ruling: Ruling) -> Ruling? {
  short = try moved(ruling, at => {
    place = @origins.partition_point(origin => origin < at)
    if @origins.get(place) == at { place } else { none }
  })

  if short.ranges.map(range => range.size) == ruling.ranges.map(range => range.size) {
    short
  } else {
    none
  }
}

fn Shortened.has_pair(self, start: Size, end: Size) -> Bool {
  (@origins.get(end) else return true) - (@origins.get(start) else return true) != end - start
}

fn moved(ruling: Ruling, place_of: fn(Int) -> Size?) -> Ruling? {
  var ranges = List<Range>()
  for range in ruling.ranges {
    start = try place_of(range.start)
    end = try place_of(try range.start.checked_add(range.size))
    ranges.push(Range { start, size: end - start })
  }

  Ruling { covered: try place_of(ruling.covered), ranges }
}
