// Pulls catalog records out of a damaged MARC export.
//
// Make a Salvager for each export. Push its bytes in pieces of any size, and after each push call
// `next` until it gives none. At the end of the export call `finish`, and then do that once more.
//
// A person can review a quarantined finding later, from its original alone. `propose` suggests
// rulings on it, and `apply_ruling` writes the record that one gives. Where nobody will look,
// `accept` takes the first.

must not panic

import ./src/closing
import ./src/framing
import ./src/last_field
import ./src/leaders
import ./src/line_breaks
import ./src/marc
import ./src/preparation { Prepared, prepare }
import ./src/proposals { Proposal, Proposals }
import ./src/reason { Reason }
import ./src/repair { Repair }
import ./src/rules
import ./src/rulings { Range, Refusal, Ruled, Ruling }
import ./src/stand_ins
import ./src/wrong_order

// One stretch of the export, and what became of it.
pub data Finding {
  // Where the stretch begins in the export.
  offset: Size,
  // The stretch as it was pushed. If it's sound, this is the record.
  original: List<u8>,
  verdict: Verdict,
}

pub type Verdict = sound | repaired(Repair) | quarantined(Reason)

pub type PushError = already_finished

// A stretch is judged once this many bytes are there, counting from its start, or the export has
// ended. That's enough to see the whole of a record that begins at the stretch's end, so a later
// push can't change the verdict.
export const lookahead = framing.max_stretch_size + marc.max_record_size

// Reads one export.
pub type Salvager {
  buffer: List<u8> = [],
  // How much of the buffer has been handed back.
  used: Size = 0,
  // How much of the export has.
  offset: Size = 0,
  is_finished: Bool = false,
  // The last finding, if it was quarantined. It may have been cut short.
  previous: Finding? = none,
} where used <= buffer.size

// The bytes that have been pushed, and not yet handed back.
spec fn Salvager.waiting(self) -> [u8] { @buffer[@used..] }

// Those bytes could be all of the export that's still to be handed back.
spec fn Salvager.may_have_left(self, rest: [u8]) -> Bool {
  if @is_finished { @waiting() == rest } else { @waiting().is_prefix_of(rest) }
}

export fn Salvager.new() -> Salvager {
  claim result.waiting().size == 0 and result.offset == 0 and not result.is_finished
  claim result.previous is none

  Salvager {}
}

// Takes a copy of the export's next bytes. After `finish`, it fails and changes nothing.
export fn Salvager.push(edit self, bytes: [u8]) fails PushError {
  claim fails == old @is_finished
  claim @waiting() == if succeeds { (old self).waiting() + bytes } else { (old self).waiting() }
  claim @offset == old @offset and @is_finished == old @is_finished and @previous == old @previous

  if @is_finished { fail :already_finished }

  // Waiting for half of the buffer to be used keeps small pushes from moving it again and again.
  if @used > @buffer.size / 2 {
    used = replace(edit @used, 0)
    @buffer.remove_range(0, used)
  }

  @buffer.extend(bytes)
}

// Says that the export has ended, so that `next` hands back all that's left.
export fn Salvager.finish(edit self) {
  claim identical(self, Salvager { ..old self, is_finished: true })

  @is_finished = true
}

// Returns the next finding. It's none if fewer than `lookahead` bytes are waiting and more may
// come, or if the export is finished and all of it has been handed back.
export fn Salvager.next(edit self) -> Finding? {
  // An offset has to fit in a Size, so an export can have up to 64 PiB.
  require @offset + (@buffer.size - @used) <= 1 << 56

  spec before = (old self).waiting()

  claim terminates

  // Each byte is handed back once, in order, and none is held back at the end.
  claim (result is none) == (before.size == 0 or (before.size < lookahead and not @is_finished))
  claim @is_finished == old @is_finished
  claim if result is none { identical(self, old self) }
  claim if result is some(finding) {
    finding.original.size > 0
      and finding.original + @waiting() == before
      and finding.offset == old @offset
      and @offset == finding.offset + finding.original.size
  }

  // A sound record is handed back as it is, and no damage before it can swallow its start.
  claim if result is some(finding) {
    (finding.verdict is :sound) == rules.begins_sound(before)
      and if finding.verdict is :sound {
        rules.sound(finding.original)
      } else {
        every at in 0..finding.original.size { not rules.begins_sound(before[at..]) }
      }
  }

  claim if result is some(finding) and finding.verdict is :repaired(repaired) {
    rules.sound(repaired.record) and rules.keeps_text(finding.original, repaired.record)
  }

  // Loaders ignore padding, so no stretch that holds any text has that reason.
  claim if result is some(finding) and finding.verdict is :quarantined(reason) {
    (reason is :padding) == rules.is_padding(finding.original)
  }

  // Unless it only gives a whole record its field terminators, a repair is made only if no other
  // fits as well, and it keeps each field whole.
  claim if result is some(finding) and finding.verdict is :repaired(repaired) {
    window = before.first_items(lookahead)
    stretch = window[..framing.stretch_size(window)]
    size = finding.original.size
    (repaired.record.size == size + 1 and rules.shares_terminator(window, repaired.record))
      or (repaired.record.size == size and rules.has_stand_ins(window, repaired.record))
      or rules.has_pairs(finding.original, repaired.record)
      or repair.is_best_repair(stretch, size, repaired.record)
  }

  // A record that's whole, except that it shares its last terminator, is restored.
  claim every whole: List<u8> {
    if result is some(finding)
        and rules.shares_terminator(before, whole)
        and rules.ends_plainly(before, whole.size - 1) {
      finding.original.size == whole.size - 1
        and finding.verdict is :repaired(repaired)
        and repaired.record == whole
    }
  } by {
    prove rules.shares_terminator(before.first_items(lookahead), whole)
  }

  // So is one whose field terminators have all become one control character.
  claim every whole: List<u8> {
    if result is some(finding) and rules.has_stand_ins(before, whole) {
      finding.original.size == whole.size
        and finding.verdict is :repaired(repaired)
        and repaired.record == whole
    }
  } by {
    prove rules.has_stand_ins(before.first_items(lookahead), whole)
  }

  // The finding depends only on the one before and the rest of the export, and not on how much of
  // that has been pushed.
  claim if result is some(finding) {
    @previous == if finding.verdict is :quarantined(_) { result } else { none }
  }

  claim every rest: List<u8> {
    if result is some(finding) and (old self).may_have_left(rest) {
      (finding.original.size, finding.verdict) == judge(rest.first_items(lookahead), old @previous)
    }
  }

  waiting = @buffer[@used..]
  if waiting.is_empty() or (waiting.size < lookahead and not @is_finished) { return none }

  (size, verdict) = judge(waiting.first_items(lookahead), @previous)
  finding = Finding { offset: @offset, original: waiting[..size], verdict }
  @used += size
  @offset += size
  @previous = if finding.verdict is :quarantined(_) { finding } else { none }
  finding
}

// Says what a reason means, in words for the person who reviews the stretch.
export fn explain(reason: Reason) -> Str { reason.explanation }

// Reads a finding's original as a reviewer has ruled. It needs neither the export nor its salvager.
export fn apply_ruling(original: [u8], ruling: Ruling) -> Ruled fails Refusal {
  claim terminates

  // However mistaken the ruling is, the record is sound, and it and the rest have all of the text.
  claim if succeeds {
    ruling.is_in_place(original)
      and rules.sound(result.repair.record)
      and rules.keeps_text(original[..ruling.covered], result.repair.record)
      and result.keeps_rest(original, ruling.covered)
  }

  claim if succeeds { ruling.is_followed(original, result.repair.record) }

  // No ruling takes the place of a sound record.
  claim (fails :sound_record) == any at in 0..original.size { rules.begins_sound(original[at..]) }

  claim if fails :out_of_place { not ruling.is_in_place(original) }
  claim if fails :text_left_out {
    ruling.is_in_place(original) and ruling.leaves_out_text(original)
  }

  rulings.apply(original, ruling)
}

// Suggests rulings for a quarantined finding's original, each with the record that it gives.
export fn propose(original: [u8]) -> Proposals {
  claim terminates

  // Each ruling is accepted, and gives just the record that's shown with it.
  claim every proposal in result.list {
    apply_ruling(original, proposal.ruling) returns _
      and apply_ruling(original, proposal.ruling).repair.record == proposal.record
  }

  claim result.list.size <= 9 and result.list.all_distinct(proposal => proposal.record)

  proposals.propose(original)
}

// Reads a quarantined finding by its first proposal, with no reviewer. It's none if there's no
// proposal, if the record may be cut short, if a person has to decide a tie or the fields' order,
// or if the proposal would move text across the line feeds, or the like, that stand for the
// terminators.
export fn accept(finding: Finding) -> Ruled? {
  claim terminates

  // No sound or repaired record is replaced, and none that's left to a person is loaded.
  claim if result is not none {
    finding.verdict is :quarantined(reason)
      and reason is not :padding | :cut_short | :ambiguous | :unsure_order | :unsure_leader
  }

  // It's just what a reviewer would get by choosing the first proposal.
  claim if result is some(ruled) {
    propose(finding.original).list.first() is some(first)
      and ruled.repair.record == first.record
      and apply_ruling(finding.original, first.ruling) returns _
      and ruled == apply_ruling(finding.original, first.ruling)
  }

  // Though nobody looks at it, the record is sound, and it and the rest have all of the text.
  claim if result is some(ruled) {
    covered = finding.original.size - (ruled.rest?.original.size else 0)
    0 <= covered <= finding.original.size
      and rules.sound(ruled.repair.record)
      and rules.keeps_text(finding.original[..covered], ruled.repair.record)
      and ruled.keeps_rest(finding.original, covered)
  }

  // Whatever its reason, no record is loaded whose last field is unclosed and too short.
  claim if result is not none and propose(finding.original).list.first() is some(first) {
    first.ruling.keeps_last_field(finding.original)
  }

  // A character that stands for every field terminator is never text, and no text crosses one.
  claim if result is some(ruled) and rules.has_one_stand_in_each(finding.original) {
    rules.keeps_text_between_stand_ins(finding.original, ruled.repair.record)
  }

  :quarantined(reason) = finding.verdict else return none
  if reason is :padding | :cut_short | :ambiguous | :unsure_order | :unsure_leader { return none }

  original = finding.original
  first = try propose(original).list.first()
  if not last_field.is_whole(original, first.ruling) { return none }

  if has_hidden_doubt(prepare(original), first) { return none }
  apply_ruling(original, first.ruling) catch _ { panic("a proposal's ruling is never refused") }
}

// Says whether a person should look at a proposal, whatever its stretch's reason is. Other damage,
// such as a spoiled leader, can hide a cut, a tie or fields that are out of order.
fn has_hidden_doubt(prepared: Prepared, proposal: Proposal) -> Bool {
  shortened = prepared.shortened()
  ruling = prepared.ruling_on_shortened(proposal.ruling) else return true
  reading = rulings.reading_of(ruling, shortened) else return true
  (prepared.had_stand_ins() and not stand_ins.keeps_text_in_place(shortened, proposal.record))
    or last_field.may_be_cut(shortened, ruling)
    or wrong_order.fits_in_another_order(shortened, reading)
    or repair.is_tie(prepared)
}

// Returns where each run of catalog text lies, for a reviewer who has no proposal to choose.
export fn text_runs(original: [u8]) -> List<Range> {
  claim terminates

  proposals.text_runs(original)
}

// Returns the bytes as UTF-8 that's safe to show on one line. Each byte of a control character, and
// each that isn't UTF-8, is written in hexadecimal, as in <1f>.
export fn visible(bytes: [u8]) -> Text {
  claim terminates

  var text = "", at = 0
  while at < bytes.size {
    if bytes.decode_char(at) is some((character, size)) and not character.is_unsafe_to_print() {
      text.push_char(character)
      at += size
    } else {
      text.add("<{bytes[at].hex(2)}>")
      at += 1
    }
  }

  text
}

// Says why a ruling was refused, in words for the person who wrote it.
export fn explain_refusal(refusal: Refusal) -> Str { refusal.explanation }

// Says whether the bytes are one record whose lengths, directory and terminators all agree.
export fn is_sound(record: [u8]) -> Bool { marc.is_sound(record) }

// Returns the size of the stretch that the bytes begin with, and its verdict.
fn judge(bytes: [u8], previous: Finding?) -> (Int, Verdict) {
  require not bytes.is_empty()

  claim 0 < result.0 <= min(bytes.size, framing.max_stretch_size)
  claim (result.1 is :sound) == rules.begins_sound(bytes)
  claim if result.1 is :sound {
    rules.sound(bytes[..result.0])
  } else {
    every at in 0..result.0 { not rules.begins_sound(bytes[at..]) }
  }

  claim if result.1 is :repaired(repaired) {
    rules.sound(repaired.record) and rules.keeps_text(bytes[..result.0], repaired.record)
  }

  claim if result.1 is :quarantined(reason) {
    (reason is :padding) == rules.is_padding(bytes[..result.0])
  }

  claim if result.1 is :repaired(repaired) {
    (repaired.record.size == result.0 + 1 and rules.shares_terminator(bytes, repaired.record))
      or (repaired.record.size == result.0 and rules.has_stand_ins(bytes, repaired.record))
      or rules.has_pairs(bytes[..result.0], repaired.record)
      or repair.is_best_repair(bytes[..framing.stretch_size(bytes)], result.0, repaired.record)
  }

  claim every whole: List<u8> {
    if rules.shares_terminator(bytes, whole) and rules.ends_plainly(bytes, whole.size - 1) {
      result.0 == whole.size - 1 and result.1 is :repaired(repaired) and repaired.record == whole
    }
  }

  claim every whole: List<u8> {
    if rules.has_stand_ins(bytes, whole) {
      result.0 == whole.size and result.1 is :repaired(repaired) and repaired.record == whole
    }
  }

  if marc.sound_size(bytes) is some(size) { return (size, :sound) }
  if closing.whole_record(bytes) is some(record) {
    proof closing.whole_record_keeps_text(bytes, record)
    return (record.size - 1, :repaired(Repair { record, changes: repair.terminator_supplied }))
  }

  if stand_ins.whole_record(bytes) is some(record) {
    proof stand_ins.whole_record_is_a_repair(bytes, record)
    return (record.size, :repaired(Repair { record, changes: repair.terminators_replaced }))
  }

  if line_breaks.whole_record(bytes) is some((size, record)) {
    proof line_breaks.whole_record_keeps_text(bytes[..size], record)
    return (size, :repaired(Repair { record, changes: repair.terminators_replaced }))
  }

  stretch = bytes[..framing.stretch_size(bytes)]
  if framing.is_all_padding(stretch) { return (stretch.size, :quarantined(:padding)) }

  if not framing.looks_like_record(stretch) { return (stretch.size, :quarantined(:no_leader)) }
  (size, repaired) = repair.repair(stretch) catch reason {
    is_unsure = needs_true_size(stretch, previous) and is_accepted_despite_size(stretch, reason)
    return (stretch.size, :quarantined(if is_unsure { :unsure_leader } else { reason }))
  }

  if needs_true_size(stretch, previous)
      and not leaders.agrees_with_size(stretch[..size], repaired.record) {
    return (stretch.size, :quarantined(:unsure_leader))
  }

  (size, :repaired(repaired))
}

// Says whether the stretch follows a record that was cut short, and only its size is left to show
// that its leader is its own.
fn needs_true_size(stretch: [u8], previous: Finding?) -> Bool {
  previous is some(before)
    and before.verdict is :quarantined(reason)
    and not leaders.agrees_with_directory(stretch)
    and leaders.was_cut_short(before.original, reason, stretch)
}

// `accept` can't see the record before, so a stretch that it would wrongly load needs a reason that
// it leaves alone. Any other keeps its own.
fn is_accepted_despite_size(stretch: [u8], reason: Reason) -> Bool {
  ruled = accept(Finding { offset: 0, original: stretch, verdict: :quarantined(reason) })
    else return false
  covered = stretch.size - (ruled.rest?.original.size else 0)
  not leaders.agrees_with_size(stretch[..covered], ruled.repair.record)
}
