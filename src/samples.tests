// Records for the tests. They're written here without any of the library's code.

// Turns a record that a person can read into bytes. `^` is a field terminator, `]` is a record
// terminator, `$` begins a subfield, and `~` is a line feed.
pub fn raw(text: Str) -> List<u8> {
  text.bytes.map(byte => match byte {
    ']' => u8(0x1d)
    '^' => 0x1e
    '$' => 0x1f
    '~' => '\n'
    else => byte
  })
}

// Returns a sound record. Each field is written as its tag and then its text.
pub fn record_of(fields: [Text]) -> List<u8> {
  stored_in(fields, List.filled_by(fields.size, i => i))
}

// Returns a sound record whose directory lists the fields as given, but whose texts are in `order`.
// With `in_characters` its numbers count characters, so it's only sound if it's all ASCII.
pub fn stored_in(fields: [Text], order: [Int], in_characters: Bool = false) -> List<u8> {
  var entries = List.filled(fields.size, Text()), body = "", position = 0
  for index in order {
    field = fields[index]
    length = if in_characters { field.char_count() - 2 } else { field.size - 2 }
    entries[index] = "{field[..3]}{length.zero_pad(4)}{position.zero_pad(5)}"
    position += length
    body.add("{field[3..]}^")
  }

  base = 25 + 12 * fields.size
  leader = "{(base + position + 1).zero_pad(5)}nam a22{base.zero_pad(5)} a 4500"
  raw("{leader}{entries.join("")}^{body}]")
}

// Takes out a record's last field terminator, and shortens the record's length to match.
pub fn sharing_terminator(record: [u8]) -> List<u8> {
  length = record[..5].to_int() else panic("a sample's length can be read")
  concat([(length - 1).zero_pad(5), record[5..record.size - 2], raw("]")])
}

// Returns the record with something else for each field terminator.
pub fn closed_by(record: [u8], terminator: [u8]) -> List<u8> {
  record.replace(raw("^"), terminator)
}

// The two pairs of bytes that are read as a field terminator.
pub const pairs: List<List<u8>> = [raw("\r~"), raw("^~")]

pub const book_fields: List<Text> = [
  "001ocm0123",
  "008850101s1851    nyu",
  "1001 $aMelville, Herman.",
  "24510$aMoby Dick ;$bor, The whale.",
  "650 0$aWhaling$vFiction.",
]

pub fn book() -> List<u8> { record_of(book_fields) }

// Returns the bytes with `before`, which has to occur just once, changed to `after`.
pub fn swapped(bytes: [u8], before: Str, after: Str) -> List<u8> {
  require bytes.find_all_bytes(raw(before)).size == 1

  bytes.replace(raw(before), raw(after))
}

// Returns the bytes with `count` of them at `at` changed to `text`.
pub fn spliced(bytes: [u8], at: Int, count: Int, text: Str) -> List<u8> {
  concat([bytes[..at], raw(text), bytes[at + count..]])
}

// Returns the record with too few codes in its leader to be recognized.
pub fn without_codes(record: [u8]) -> List<u8> {
  spliced(spliced(record, 10, 2, "  "), 20, 2, "  ")
}

// Returns the record with one column of its directory blanked in each of the entries.
pub fn blanked(record: [u8], column: Column, entries: [Int]) -> List<u8> {
  var bytes = copy record
  for entry in entries {
    bytes = spliced(bytes, 24 + 12 * entry + column.start, column.width, " ".repeat(column.width))
  }

  bytes
}

pub table Column | start: Int | width: Int {
  lengths        | 3          | 4
  positions      | 7          | 5
}

// A leader and a directory, without its terminator.
pub const moby_head = "00108nam a2200061 a 4500001000900000100002200009245001500031"

pub const moby = "{moby_head}^67026020^1 $aMelville, Herman.^10$aMoby Dick.^]"

// Two neighboring fields have been edited, so it's quarantined.
pub const whale = "{moby_head}^67026020^1 $aMelville, H.^10$aMoby Dick; or, The whale.^]"

pub const whale_mended = "00118nam a2200061 a 4500001000900000100001700009245003000026"
  + "^67026020^1 $aMelville, H.^10$aMoby Dick; or, The whale.^]"

// It's sound, and its author has lost a period.
pub const moby_edited = "00107nam a2200061 a 4500001000900000100002100009245001500030"
  + "^67026020^1 $aMelville, Herman^10$aMoby Dick.^]"

pub const moby_cut_short = "{moby_head}~67026020~1 $aMelville, Herman.~10$aMoby~"

// The title is stored before the author, but the positions were added up in the directory's order.
pub const merimee = "00118nam a2200061 a 4500001000900000100002400009245002300033"
  + "^67026020^10$aThéâtre complet.^1 $aMérimée, Prosper.^]"
