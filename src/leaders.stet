// A lost block can end inside a leader, and the text before the loss then stands in for the
// leader's first bytes. Nothing shows where a loss ended. But a leader begins with its length, so
// one whose length agrees with the rest of the record is taken to be whole.

import ./accepting
import ./framing
import ./judging { Finding }
import ./last_field
import ./marc { entry_at, field_terminator, record_terminator }
import ./measures { characters_in }
import ./preparation { prepare }
import ./proposals
import ./reason { Reason }

// Says whether a repair of the stretch's first `size` bytes may have the previous finding's text in
// its leader.
pub fn is_unsure_if_repaired(previous: Finding?, stretch: [u8], size: Size, record: [u8]) -> Bool {
  require size <= stretch.size

  needs_true_size(previous, stretch) and not agrees_with_size(stretch[..size], record)
}

// Says the same of the record that would be accepted for a stretch that's quarantined. `accept`
// can't see the previous finding, so such a stretch needs a reason that it holds back. Any other
// keeps its own.
pub fn is_unsure_if_accepted(previous: Finding?, stretch: [u8], reason: Reason) -> Bool {
  if not needs_true_size(previous, stretch) { return false }
  ruled = accepting.accept(stretch, reason) else return false
  covered = stretch.size - (ruled.rest?.original.size else 0)
  not agrees_with_size(stretch[..covered], ruled.repair.record)
}

// Says whether the stretch follows a record that was cut short, and only its size is left to show
// that its leader is its own.
fn needs_true_size(previous: Finding?, stretch: [u8]) -> Bool {
  previous is some(before)
    and before.verdict is :quarantined(reason)
    and not agrees_with_directory(stretch)
    and was_cut_short(before.original, reason, stretch)
}

// Says whether a quarantined stretch is a record, or part of one, whose text may have gone on.
// Other damage can give it any reason. `next` is the stretch that follows it.
fn was_cut_short(stretch: [u8], reason: Reason, next: [u8]) -> Bool {
  if reason is :cut_short { return true }
  if reason is :padding or (reason is :no_leader and is_junk(stretch, next)) { return false }

  last = stretch.find_last_where(byte => not framing.is_padding(byte)) else return false
  if stretch[last] == record_terminator and not closes_text(stretch, last) { return false }

  prepared = prepare(stretch)
  first = proposals.propose(prepared.shortened()).list.first() else return true
  last_field.may_be_cut(prepared.shortened(), first.ruling)
}

// Says whether the record terminator that lies there has no field terminator or stand-in before it.
fn closes_text(stretch: [u8], at: Size) -> Bool {
  stretch.get(at - 1) is some(byte) and marc.is_text(byte)
}

// A record that stops within its first entry only looks like one with the bytes that follow it.
fn is_junk(stretch: [u8], next: [u8]) -> Bool {
  head = stretch.first_items(entry_at(1)) + next.first_items(entry_at(1))
  not (stretch.has(field_terminator)
    or stretch.has(marc.subfield_delimiter)
    or framing.looks_like_record(head))
}

// Says whether the leader's length is what the entries' lengths add up to, or where their last
// field ends.
fn agrees_with_directory(stretch: [u8]) -> Bool {
  length = marc.record_length(stretch) else return false
  may_be_shared = stretch.find(record_terminator) is some(end) and closes_text(stretch, end)
  for count in preparation.entry_counts(stretch) {
    var total = 0, furthest = 0
    for entry in 0..count {
      size = marc.field_length(stretch, entry) else continue
      total += size
      if marc.field_position(stretch, entry) is some(at) { furthest = max(furthest, at + size) }
    }

    room = length - entry_at(count) - 1
    if [total, furthest].any(fields => room == fields + 1 or (may_be_shared and room == fields)) {
      return true
    }
  }

  false
}

// Says whether the leader's length is the record's size in bytes or characters, as it came or as
// it's repaired.
fn agrees_with_size(covered: [u8], record: [u8]) -> Bool {
  length = marc.record_length(covered) else return false
  prepared = prepare(covered)
  original = prepared.shortened()
  [original.size, characters_in(original), record.size, characters_in(record)].has(length)
}
