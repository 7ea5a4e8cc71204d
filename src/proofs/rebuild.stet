// Why the record that `rebuild` writes is sound.

part of rebuild

// What follows the directory once that many fields have been copied.
spec fn packed(stretch: [u8], fields: [Field], count: Int) -> [u8] {
  claim result.size > 0 and result[0] == 0x1e and result[result.size - 1] == 0x1e

  if not 0 < count <= fields.size { return [0x1e] }
  packed(stretch, fields, count - 1) + fields[count - 1].content(stretch) + [0x1e]
}

// The entry of the field that's stored at `place` has that field's length and position.
spec fn is_entered(head: [u8], stretch: [u8], fields: [Field], place: Int) -> Bool {
  0 <= place < fields.size
    and rules.length_of(head, fields[place].entry) == fields[place].content(stretch).size + 1
    and rules.position_of(head, fields[place].entry) == packed(stretch, fields, place).size - 1
}

// The record has those fields and their entries, whatever its leader says.
spec fn is_written(record: [u8], stretch: [u8], fields: [Field]) -> Bool {
  body = packed(stretch, fields, fields.size)
  appears_at(record, body, 24 + 12 * fields.size)
    and record.size == 25 + 12 * fields.size + body.size
    and every place in 0..fields.size { is_entered(record, stretch, fields, place) }
}

proof fn packing_only_adds(stretch: [u8], fields: [Field], fewer: Int, more: Int) {
  require 0 <= fewer <= more <= fields.size
  decreases more

  claim packed(stretch, fields, fewer).is_prefix_of(packed(stretch, fields, more))
  claim fewer == more or packed(stretch, fields, fewer).size < packed(stretch, fields, more).size

  if fewer < more { packing_only_adds(stretch, fields, fewer, more - 1) }
}

proof fn field_is_found(record: [u8], stretch: [u8], fields: [Field], place: Int) {
  require is_written(record, stretch, fields), 0 <= place < fields.size

  spec base = 25 + 12 * fields.size
  spec field = fields[place]
  spec start = base + rules.position_of(record, field.entry)

  claim appears_at(record, field.content(stretch), start)
  claim rules.names_a_field(record, base, field.entry)

  packing_only_adds(stretch, fields, place + 1, fields.size)
}

// Adding the lengths in the order that the fields are stored gives the directory's total.
proof fn total_in_any_order(record: [u8], fields: [Field], entries: Int) {
  require covers_entries(fields), 0 <= entries <= fields.size
  decreases entries

  claim rules.total_length(record, entries)
    == fields.sum(field => length_below(record, field, entries))

  if entries > 0 {
    total_in_any_order(record, fields, entries - 1)
    sum_differs_at(
      fields,
      place_of(fields, entries - 1),
      field => length_below(record, field, entries),
      field => length_below(record, field, entries - 1),
    )
  }
}

spec fn length_below(record: [u8], field: Field, entries: Int) -> Int {
  if field.entry < entries { rules.length_of(record, field.entry) } else { 0 }
}

proof fn total_of_packed(record: [u8], stretch: [u8], fields: [Field], count: Int) {
  require is_written(record, stretch, fields), covers_entries(fields), 0 <= count <= fields.size
  decreases count

  claim fields[..count].sum(field => length_below(record, field, fields.size))
    == packed(stretch, fields, count).size - 1

  if count > 0 { total_of_packed(record, stretch, fields, count - 1) }
}

// Where an entry's field is stored.
pub spec fn place_of(fields: [Field], entry: Int) -> Int {
  opaque

  claim if covers_entries(fields) and 0 <= entry < fields.size {
    0 <= result < fields.size and fields[result].entry == entry
  } by {
    pigeonhole_in_range(fields, field => field.entry, 0, fields.size)
  }

  fields.find_where(field => field.entry == entry) else -1
}

proof fn written_is_sound(record: [u8], stretch: [u8], fields: [Field]) {
  spec count = fields.size
  spec base = 25 + 12 * count

  require is_written(record, stretch, fields), covers_entries(fields)
  require rules.number(record, 0, 5) == record.size, rules.number(record, 12, 5) == base
  require rules.closed(record, 0, base), record.last() == 0x1d

  claim rules.sound(record)

  prove every entry in 0..count { rules.names_a_field(record, base, entry) } by {
    field_is_found(record, stretch, fields, place_of(fields, entry))
  }

  prove every a in 0..count {
    every b in 0..a { rules.position_of(record, a) != rules.position_of(record, b) }
  } by {
    positions_differ(record, stretch, fields, place_of(fields, a), place_of(fields, b))
  }

  total_in_any_order(record, fields, count)
  total_of_packed(record, stretch, fields, count)
}

proof fn positions_differ(record: [u8], stretch: [u8], fields: [Field], a: Int, b: Int) {
  require is_written(record, stretch, fields), 0 <= a < fields.size, 0 <= b < fields.size, a != b

  claim rules.position_of(record, fields[a].entry) != rules.position_of(record, fields[b].entry)

  packing_only_adds(stretch, fields, min(a, b), max(a, b))
}

proof fn same_entry(a: [u8], b: [u8], entry: Int) {
  require 0 <= entry, 36 + 12 * entry <= min(a.size, b.size)
  require every at in 24 + 12 * entry..36 + 12 * entry { a[at] == b[at] }

  claim rules.length_of(a, entry) == rules.length_of(b, entry)
  claim rules.position_of(a, entry) == rules.position_of(b, entry)
}
