// Pulls catalog records out of a damaged MARC export.
//
// Make a Salvager for each export. Push its bytes in pieces of any size, and after each push call
// `next` until it gives none. At the end of the export call `finish`, and then do that once more.
//
// A person can review a quarantined finding later, from its original alone. `propose` suggests
// rulings on it, and `apply_ruling` writes the record that one gives. Where nobody will look,
// `accept` takes the first.

must not panic

import ./src/accepting
import ./src/framing
import ./src/judging { Finding, judge }
import ./src/marc
import ./src/proposals { Proposals }
import ./src/reason { Reason }
import ./src/repair
import ./src/rules
import ./src/rulings { Range, Refusal, Ruled, Ruling }

pub type PushError = already_finished

// A stretch is judged once this many bytes are there, counting from its start, or the export has
// ended. That's enough to see the whole of a record that begins at the stretch's end, so a later
// push can't change the verdict.
export const lookahead = framing.max_stretch_size + marc.max_record_size

// Reads one export.
pub type Salvager {
  buffer: List<u8> = [],
  // How much of the buffer has been handed back.
  used: Size = 0,
  // How much of the export has.
  offset: Size = 0,
  is_finished: Bool = false,
  // The last finding, if it was quarantined. It may have been cut short.
  previous: Finding? = none,
} where used <= buffer.size

// The bytes that have been pushed, and not yet handed back.
spec fn Salvager.waiting(self) -> [u8] { @buffer[@used..] }

// Those bytes could be all of the export that's still to be handed back.
spec fn Salvager.may_have_left(self, rest: [u8]) -> Bool {
  if @is_finished { @waiting() == rest } else { @waiting().is_prefix_of(rest) }
}

export fn Salvager.new() -> Salvager {
  claim result.waiting().size == 0 and result.offset == 0 and not result.is_finished
  claim result.previous is none

  Salvager {}
}

// Takes a copy of the export's next bytes. After `finish`, it fails and changes nothing.
export fn Salvager.push(edit self, bytes: [u8]) fails PushError {
  claim fails == old @is_finished
  claim @waiting() == if succeeds { (old self).waiting() + bytes } else { (old self).waiting() }
  claim @offset == old @offset and @is_finished == old @is_finished and @previous == old @previous

  if @is_finished { fail :already_finished }

  // Waiting for half of the buffer to be used keeps small pushes from moving it again and again.
  if @used > @buffer.size / 2 {
    used = replace(edit @used, 0)
    @buffer.remove_range(0, used)
  }

  @buffer.extend(bytes)
}

// Says that the export has ended, so that `next` hands back all that's left.
export fn Salvager.finish(edit self) {
  claim identical(self, Salvager { ..old self, is_finished: true })

  @is_finished = true
}

// Returns the next finding. It's none if fewer than `lookahead` bytes are waiting and more may
// come, or if the export is finished and all of it has been handed back.
export fn Salvager.next(edit self) -> Finding? {
  // An offset has to fit in a Size, so an export can have up to 64 PiB.
  require @offset + (@buffer.size - @used) <= 1 << 56

  spec before = (old self).waiting()

  claim terminates

  // Each byte is handed back once, in order, and none is held back at the end.
  claim (result is none) == (before.size == 0 or (before.size < lookahead and not @is_finished))
  claim @is_finished == old @is_finished
  claim if result is none { identical(self, old self) }
  claim if result is some(finding) {
    finding.original.size > 0
      and finding.original + @waiting() == before
      and finding.offset == old @offset
      and @offset == finding.offset + finding.original.size
  }

  // A sound record is handed back as it is, and no damage before it can swallow its start.
  claim if result is some(finding) {
    (finding.verdict is :sound) == rules.begins_sound(before)
      and if finding.verdict is :sound {
        rules.sound(finding.original)
      } else {
        every at in 0..finding.original.size { not rules.begins_sound(before[at..]) }
      }
  }

  claim if result is some(finding) and finding.verdict is :repaired(repaired) {
    rules.sound(repaired.record) and rules.keeps_text(finding.original, repaired.record)
  }

  // Loaders ignore padding, so no stretch that holds any text has that reason.
  claim if result is some(finding) and finding.verdict is :quarantined(reason) {
    (reason is :padding) == rules.is_padding(finding.original)
  }

  // Unless it only gives a whole record its field terminators, a repair is made only if no other
  // fits as well, and it keeps each field whole.
  claim if result is some(finding) and finding.verdict is :repaired(repaired) {
    window = before.first_items(lookahead)
    stretch = window[..framing.stretch_size(window)]
    size = finding.original.size
    (repaired.record.size == size + 1 and rules.shares_terminator(window, repaired.record))
      or (repaired.record.size == size and rules.has_stand_ins(window, repaired.record))
      or rules.has_pairs(finding.original, repaired.record)
      or repair.is_best_repair(stretch, size, repaired.record)
  }

  // A record that's whole, except that it shares its last terminator, is restored.
  claim every whole: List<u8> {
    if result is some(finding)
        and rules.shares_terminator(before, whole)
        and rules.ends_plainly(before, whole.size - 1) {
      finding.original.size == whole.size - 1
        and finding.verdict is :repaired(repaired)
        and repaired.record == whole
    }
  } by {
    prove rules.shares_terminator(before.first_items(lookahead), whole)
  }

  // So is one whose field terminators have all become one control character.
  claim every whole: List<u8> {
    if result is some(finding) and rules.has_stand_ins(before, whole) {
      finding.original.size == whole.size
        and finding.verdict is :repaired(repaired)
        and repaired.record == whole
    }
  } by {
    prove rules.has_stand_ins(before.first_items(lookahead), whole)
  }

  // A finding is kept for the next one to look at just if it's quarantined.
  claim if result is some(finding) {
    @previous == if finding.verdict is :quarantined(_) { result } else { none }
  }

  // The finding depends only on the one before and the rest of the export, and not on how much of
  // that has been pushed.
  claim every rest: List<u8> {
    if result is some(finding) and (old self).may_have_left(rest) {
      (finding.original.size, finding.verdict) == judge(rest.first_items(lookahead), old @previous)
    }
  }

  waiting = @buffer[@used..]
  if waiting.is_empty() or (waiting.size < lookahead and not @is_finished) { return none }

  (size, verdict) = judge(waiting.first_items(lookahead), @previous)
  finding = Finding { offset: @offset, original: waiting[..size], verdict }
  @used += size
  @offset += size
  @previous = if finding.verdict is :quarantined(_) { finding } else { none }
  finding
}

// Says what a reason means, in words for the person who reviews the stretch.
export fn explain(reason: Reason) -> Str { reason.explanation }

// Reads a finding's original as a reviewer has ruled. It needs neither the export nor its salvager.
export fn apply_ruling(original: [u8], ruling: Ruling) -> Ruled fails Refusal {
  claim terminates

  // However mistaken the ruling is, the record is sound, and it and the rest have all of the text.
  claim if succeeds {
    ruling.is_in_place(original)
      and rules.sound(result.repair.record)
      and rules.keeps_text(original[..ruling.covered], result.repair.record)
      and result.keeps_rest(original, ruling.covered)
  }

  claim if succeeds { ruling.is_followed(original, result.repair.record) }

  // No ruling takes the place of a sound record.
  claim (fails :sound_record) == any at in 0..original.size { rules.begins_sound(original[at..]) }

  claim if fails :out_of_place { not ruling.is_in_place(original) }
  claim if fails :text_left_out {
    ruling.is_in_place(original) and ruling.leaves_out_text(original)
  }

  rulings.apply(original, ruling)
}

// Suggests rulings for a quarantined finding's original, each with the record that it gives.
export fn propose(original: [u8]) -> Proposals {
  claim terminates

  // No ruling is refused, and each gives just the record that's shown with it.
  claim every proposal in result.list {
    apply_ruling(original, proposal.ruling) returns _
      and apply_ruling(original, proposal.ruling).repair.record == proposal.record
  }

  claim result.list.size <= 9 and result.list.all_distinct(proposal => proposal.record)

  proposals.propose(original)
}

// Reads a quarantined finding by its first proposal, with no reviewer. It's none if there's no
// proposal, or if a person should look first: the record may be cut short, its leader may hold the
// text of the one before, two repairs tie, its fields seem to be out of order, or the proposal
// would move text across the line feeds, or the like, that stand for its terminators.
export fn accept(finding: Finding) -> Ruled? {
  claim terminates

  // No sound or repaired record is replaced, and none that's left to a person is loaded.
  claim if result is not none {
    finding.verdict is :quarantined(reason)
      and reason is not :padding | :cut_short | :ambiguous | :unsure_order | :unsure_leader
  }

  // It's just what a reviewer would get by choosing the first proposal.
  claim if result is some(ruled) {
    propose(finding.original).list.first() is some(first)
      and ruled.repair.record == first.record
      and apply_ruling(finding.original, first.ruling) returns _
      and ruled == apply_ruling(finding.original, first.ruling)
  }

  // Though nobody looks at it, the record is sound, and it and the rest have all of the text.
  claim if result is some(ruled) {
    covered = finding.original.size - (ruled.rest?.original.size else 0)
    0 <= covered <= finding.original.size
      and rules.sound(ruled.repair.record)
      and rules.keeps_text(finding.original[..covered], ruled.repair.record)
      and ruled.keeps_rest(finding.original, covered)
  }

  // Whatever its reason, no record is loaded whose last field is unclosed and too short.
  claim if result is not none and propose(finding.original).list.first() is some(first) {
    first.ruling.keeps_last_field(finding.original)
  }

  // A character that stands for every field terminator is never text, and no text crosses one.
  claim if result is some(ruled) and rules.has_one_stand_in_each(finding.original) {
    rules.keeps_text_between_stand_ins(finding.original, ruled.repair.record)
  }

  :quarantined(reason) = finding.verdict else return none
  accepting.accept(finding.original, reason)
}

// Returns where each run of catalog text lies, for a reviewer who has no proposal to choose.
export fn text_runs(original: [u8]) -> List<Range> {
  claim terminates

  proposals.text_runs(original)
}

// Returns the bytes as UTF-8 that's safe to show on one line. Each byte of a control character, and
// each that isn't UTF-8, is written in hexadecimal, as in <1f>.
export fn visible(bytes: [u8]) -> Text {
  claim terminates

  var text = "", at = 0
  while at < bytes.size {
    if bytes.decode_char(at) is some((character, size)) and not character.is_unsafe_to_print() {
      text.push_char(character)
      at += size
    } else {
      text.add("<{bytes[at].hex(2)}>")
      at += 1
    }
  }

  text
}

// Says why a ruling was refused, in words for the person who wrote it.
export fn explain_refusal(refusal: Refusal) -> Str { refusal.explanation }

// Says whether the bytes are one record whose lengths, directory and terminators all agree.
export fn is_sound(record: [u8]) -> Bool { marc.is_sound(record) }
