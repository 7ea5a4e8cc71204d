// Decides where the next stretch of an export ends, and what becomes of it.

import ./closing
import ./framing
import ./leaders
import ./line_breaks
import ./marc
import ./reason { Reason }
import ./repair { Repair }
import ./rules
import ./stand_ins

// One stretch of the export, and what became of it.
pub data Finding {
  // Where the stretch begins in the export.
  offset: Size,
  // The stretch as it was pushed. If it's sound, this is the record.
  original: List<u8>,
  verdict: Verdict,
}

pub type Verdict = sound | repaired(Repair) | quarantined(Reason)

// Returns the size of the stretch that the bytes begin with, and its verdict. `previous` is the
// finding before it, if that was quarantined.
pub fn judge(bytes: [u8], previous: Finding?) -> (Int, Verdict) {
  require not bytes.is_empty()

  claim 0 < result.0 <= min(bytes.size, framing.max_stretch_size)
  claim (result.1 is :sound) == rules.begins_sound(bytes)
  claim if result.1 is :sound {
    rules.sound(bytes[..result.0])
  } else {
    every at in 0..result.0 { not rules.begins_sound(bytes[at..]) }
  }

  claim if result.1 is :repaired(repaired) {
    rules.sound(repaired.record) and rules.keeps_text(bytes[..result.0], repaired.record)
  }

  claim if result.1 is :quarantined(reason) {
    (reason is :padding) == rules.is_padding(bytes[..result.0])
  }

  claim if result.1 is :repaired(repaired) {
    (repaired.record.size == result.0 + 1 and rules.shares_terminator(bytes, repaired.record))
      or (repaired.record.size == result.0 and rules.has_stand_ins(bytes, repaired.record))
      or rules.has_pairs(bytes[..result.0], repaired.record)
      or repair.is_best_repair(bytes[..framing.stretch_size(bytes)], result.0, repaired.record)
  }

  claim every whole: List<u8> {
    if rules.shares_terminator(bytes, whole) and rules.ends_plainly(bytes, whole.size - 1) {
      result.0 == whole.size - 1 and result.1 is :repaired(repaired) and repaired.record == whole
    }
  }

  claim every whole: List<u8> {
    if rules.has_stand_ins(bytes, whole) {
      result.0 == whole.size and result.1 is :repaired(repaired) and repaired.record == whole
    }
  }

  if marc.sound_size(bytes) is some(size) { return (size, :sound) }
  if closing.whole_record(bytes) is some(record) {
    proof closing.whole_record_keeps_text(bytes, record)
    return (record.size - 1, :repaired(Repair { record, changes: repair.terminator_supplied }))
  }

  if stand_ins.whole_record(bytes) is some(record) {
    proof stand_ins.whole_record_is_a_repair(bytes, record)
    return (record.size, :repaired(Repair { record, changes: repair.terminators_replaced }))
  }

  if line_breaks.whole_record(bytes) is some((size, record)) {
    proof line_breaks.whole_record_keeps_text(bytes[..size], record)
    return (size, :repaired(Repair { record, changes: repair.terminators_replaced }))
  }

  stretch = bytes[..framing.stretch_size(bytes)]
  if framing.is_all_padding(stretch) { return (stretch.size, :quarantined(:padding)) }

  if not framing.looks_like_record(stretch) { return (stretch.size, :quarantined(:no_leader)) }
  (size, repaired) = repair.repair(stretch) catch reason {
    is_unsure = leaders.is_unsure_if_accepted(previous, stretch, reason)
    return (stretch.size, :quarantined(if is_unsure { :unsure_leader } else { reason }))
  }

  if leaders.is_unsure_if_repaired(previous, stretch, size, repaired.record) {
    return (stretch.size, :quarantined(:unsure_leader))
  }

  (size, :repaired(repaired))
}
