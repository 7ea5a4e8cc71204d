// Finds where records begin, without relying on the record before having ended properly.

import ./marc { leader_size }
import ./rules

// The most bytes that one finding covers. It's room for the longest record and its stray
// terminators. Longer damage is handed back in pieces, so that it needn't be held in memory.
pub const max_stretch_size = 131_072

// Returns how many of the bytes come before the next record, sound or not.
pub fn stretch_size(bytes: [u8]) -> Int {
  claim min(bytes.size, 1) <= result <= min(bytes.size, max_stretch_size)
  claim every at in 1..result { not rules.begins_sound(bytes[at..]) }

  limit = min(bytes.size, max_stretch_size)
  for at in 1..limit {
    if looks_like_record(bytes[at..]) or marc.sound_size(bytes[at..]) is not none { return at }
  }

  limit
}

// Says whether the bytes begin like a record. Any one of the signs may have been spoiled, and it
// doesn't matter what the numbers say.
pub fn looks_like_record(bytes: [u8]) -> Bool {
  head = bytes.slice(0, marc.entry_at(1)) else return false
  has_counts = head[10] == '2' and head[11] == '2'
  has_entry_map = head[20] == '4' and head[21] == '5' and head[22] == '0'

  // A directory's digits often spell those codes, but it has no letter for the type of record.
  if not (has_counts or has_entry_map) or head[6].is_digit() { return false }

  signs = [
    has_counts,
    has_entry_map,
    head[5..7].all(byte => byte is 'a'..='z'),
    marc.looks_like_number(head[..5]) and marc.looks_like_number(head[12..17]),
    marc.looks_like_entry(head[leader_size..]),
  ]

  signs.count(sign => not sign) <= 1
    and not head.any(marc.is_terminator)
    and not is_in_directory(head)
}

// A tag with letters can stand where a leader has its type of record. Says whether two whole
// entries begin with that tag.
fn is_in_directory(head: [u8]) -> Bool {
  require head.size == marc.entry_at(1)

  any start in 4..=6 {
    head[start..start + 2 * marc.entry_size].chunks(marc.entry_size).all(entry => {
      marc.is_tag(entry.first_items(3)) and entry.last_items(9).all(byte => byte.is_digit())
    })
  }
}

// Says whether a byte is one that tapes, transfers and editors leave between records.
pub fn is_padding(byte: u8) -> Bool { byte is 0 | '\t' | '\n' | '\r' | 0x1a | ' ' }

// Says whether there's nothing in the bytes but padding and spare terminators.
pub fn is_all_padding(bytes: [u8]) -> Bool {
  bytes.all(byte => is_padding(byte) or marc.is_terminator(byte))
}
