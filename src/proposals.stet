// Suggests rulings for a quarantined stretch, so that a reviewer only has to choose.

import ./marc { entry_at }
import ./preparation { Prepared, prepare }
import ./rebuild { Reading }
import ./repair
import ./rulings { Range, Ruling }

// A ruling that won't be refused, and the record that it gives.
pub data Proposal { ruling: Ruling, record: List<u8> }

pub data Proposals {
  // The repairs that fit best, and then the plain reading.
  list: List<Proposal>,
  // Whether more repairs tie for best than are listed.
  has_more: Bool,
}

const max_ties = 8

// No ruling is refused, each gives its record, and no record is repeated.
spec fn are_faithful(list: [Proposal], stretch: [u8]) -> Bool {
  stretch.size <= 1 << 48
    and list.all_distinct(proposal => proposal.record)
    and every proposal in list {
      rulings.apply(stretch, proposal.ruling) returns _
        and rulings.apply(stretch, proposal.ruling).repair.record == proposal.record
    }
}

pub fn propose(stretch: [u8]) -> Proposals {
  claim are_faithful(result.list, stretch) and result.list.size <= max_ties + 1

  prepared = prepare(stretch)
  shortened = prepared.shortened()

  // Where no repair can be weighed against the others, none fits best.
  readings = repair.best_fits(prepared, max_ties + 1) catch _ { [] }
  var list = List<Proposal>()
  for reading in readings {
    invariant are_faithful(list, shortened)

    if list.size <= max_ties { offer(edit list, shortened, ruling_for(reading)) }
  }

  has_more = list.size > max_ties
  list.truncate(max_ties)
  if plain_reading(shortened) is some(ruling) { offer(edit list, shortened, ruling) }
  Proposals { list: carried_back(list, prepared), has_more }
}

// A reviewer rules on the stretch as it came. So if that differs from the shortened bytes, each
// proposal for those is tried again on it.
fn carried_back(take found: List<Proposal>, prepared: Prepared) -> List<Proposal> {
  claim if are_faithful(found, prepared.shortened()) { are_faithful(result, prepared.stretch) }
  claim result.size <= found.size

  if prepared.shortened() == prepared.stretch { return found }
  var list = List<Proposal>()
  for proposal in found {
    ruling = prepared.ruling_on_stretch(proposal.ruling) else continue
    offer(edit list, prepared.stretch, ruling)
  }

  list
}

fn ruling_for(reading: Reading) -> Ruling {
  listed = reading.fields.sorted_by(field => field.entry)
  ranges = listed.map(field => Range { start: field.start, size: field.end - field.start })
  Ruling { covered: reading.size, ranges }
}

// Adds the ruling, unless it's refused or repeats a record.
fn offer(edit list: List<Proposal>, stretch: [u8], ruling: Ruling) {
  claim if are_faithful(old list, stretch) { are_faithful(list, stretch) }
  claim list.size <= old list.size + 1

  ruled = rulings.apply(stretch, ruling) catch _ { return }
  record = take ruled.repair.record
  if not list.any(earlier => earlier.record == record) { list.push(Proposal { ruling, record }) }
}

// Goes by the terminators and line breaks, whatever the lengths and positions say.
fn plain_reading(stretch: [u8]) -> Ruling? {
  covered = if stretch.find(marc.record_terminator) is some(end) { end + 1 } else { stretch.size }
  for count in preparation.entry_counts(stretch) {
    ranges = runs(stretch[..covered], entry_at(count), is_in_piece)
    if ranges.size == count { return Ruling { covered, ranges } }
  }

  none
}

fn is_in_piece(byte: u8) -> Bool { not marc.is_terminator(byte) and byte is not '\r' | '\n' }

// Where there's no proposal, a reviewer can put a ruling together from these.
pub fn text_runs(stretch: [u8]) -> List<Range> { runs(stretch, 0, marc.is_text) }

// Returns each longest run of such bytes, from `from` on.
fn runs(bytes: [u8], from: Int, belongs: fn(u8) -> Bool) -> List<Range> {
  require from >= 0

  var found = List<Range>(), start = from
  for at in from..=bytes.size {
    if at < bytes.size and belongs(bytes[at]) { continue }
    if at > start { found.push(Range { start, size: at - start }) }
    start = at + 1
  }

  found
}
