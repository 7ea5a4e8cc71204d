// Reads what a damaged record's directory has to say about its fields.

import ./marc { Number, entry_at, entry_size, field_terminator, leader_size }
import ./order { possible_orders }
import ./rules
import ./weights

// What a tag says its field looks like. A tag with letters is some system's own, and may be either.
pub type Form = control | subfields | either

fn form_of(tag: [u8]) -> Form {
  if tag.starts_with("00") { return :control }
  if tag.any(byte => byte.is_letter()) { :either } else { :subfields }
}

// A control field has no subfields, and any other has two indicators and then its first subfield.
pub fn Form.suits(self, bytes: [u8]) -> Bool {
  text = bytes.filter(byte => not marc.is_terminator(byte))
  match self {
    :control => not text.is_empty() and not text.has(marc.subfield_delimiter)
    :subfields => text.get(2) == marc.subfield_delimiter
    :either => not text.is_empty()
  }
}

// How far one position lies past another. The range holds that for a directory of any Size.
pub type Distance = Int where -(1 << 60) <= it <= marc.max_record_size

// It has two witnesses to a field's size, with its terminator. Each is none if it can't be read.
pub data Entry {
  index: Size,
  form: Form,
  length: Number?,
  // The distance from its position to the next field's, or to the record's declared end.
  room: Distance?,
}

// A directory's entries, in an order that their fields may be stored in.
pub data Layout { entries: List<Entry>, misfit: Size }

// The stretch has room for a leader and that many entries, with no terminator among them.
pub spec fn has_directory(stretch: [u8], count: Int) -> Bool {
  count > 0
    and 24 + 12 * count <= stretch.size
    and every at in 0..24 + 12 * count { stretch[at] != 0x1d and stretch[at] != 0x1e }
}

// Those are the entries of a directory that the stretch may have, each once.
pub spec fn lists_directory(entries: [Entry], stretch: [u8]) -> Bool {
  has_directory(stretch, entries.size)
    and rules.is_order(entries.map(entry => entry.index), entries.size)
}

// Returns each layout that the record at the start of the stretch may have. There's none if its
// tags can't be told apart, since nothing else says what the fields are.
pub fn layouts(stretch: [u8]) -> List<Layout> {
  claim every layout in result { lists_directory(layout.entries, stretch) }

  var found = List<Layout>()
  for count in entry_counts(stretch) {
    for order in possible_orders(stretch, count) { found.push(layout_of(stretch, order)) }
  }

  found
}

// The directory ends at the first field terminator, or just before the base address.
pub fn entry_counts(stretch: [u8]) -> List<Size> {
  claim every count in result { has_directory(stretch, count) }

  terminator = stretch.find(field_terminator)
  base = marc.base_address(stretch)
  var counts = List<Size>()
  if terminator is some(end) and end > leader_size and (end - leader_size) % entry_size == 0 {
    counts.push((end - leader_size) / entry_size)
  }

  if base is some(end) and end >= entry_at(1) {
    counts.push_unique((end - leader_size) / entry_size)
  }

  counts.filter(count => {
    end = entry_at(count)
    if end > stretch.size or stretch[..end].any(marc.is_terminator) { return false }

    // Unless both clues agree, the entries have to show that they aren't some field's text.
    is_agreed = terminator == end and base == end + 1
    every index in 0..count {
      entry = stretch[entry_at(index)..entry_at(index) + entry_size]
      if is_agreed { marc.is_tag(entry[..3]) } else { marc.looks_like_entry(entry) }
    }
  })
}

fn layout_of(stretch: [u8], order: [Size]) -> Layout {
  proved require has_directory(stretch, order.size) and rules.is_order(order, order.size)

  claim result.entries.map(entry => entry.index) == order

  base = entry_at(order.size) + 1
  fields_end = marc.record_length(stretch).map(length => length - base - 1)
  var entries = List<Entry>()
  for place, index in order {
    next = if order.get(place + 1) is some(after) {
      marc.field_position(stretch, after)
    } else {
      fields_end
    }

    // Past the first field, a position of zero is one that was never filled in.
    position = marc.field_position(stretch, index)
    room = if place > 0 and position == 0 { none } else { distance(position, next) }
    form = form_of(marc.tag(stretch, index))
    entries.push(Entry { index, form, length: marc.field_length(stretch, index), room })
  }

  // In the true order, the first field is at 0, and each of the others is where the last one ends.
  var wrong_numbers = entries.count(entry => entry.length is none or entry.length != entry.room)
  if marc.field_position(stretch, order[0]) != 0 { wrong_numbers += 1 }
  if marc.base_address(stretch) != base { wrong_numbers += 1 }
  disorder = if order.is_sorted() { 0 } else { weights.out_of_order }
  Layout { entries, misfit: wrong_numbers * weights.wrong_number + disorder }
}

inline fn distance(from: Int?, to: Int?) -> Distance? { (try to) - (try from) }
