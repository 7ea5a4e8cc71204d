// Decides whether a damaged record is repaired, and how.

import ./closing
import ./directory { Layout }
import ./doubts
import ./marc
import ./reason { Reason }
import ./rebuild { Changes }
import ./rules
import ./search { Candidate }

pub data Repair {
  // The record to load. It's sound.
  record: List<u8>,
  changes: Changes,
}

// Repairs the record that the stretch begins with. It also returns how much of the stretch that
// record covers.
pub fn repair(stretch: [u8]) -> (Size, Repair) fails Reason {
  claim if succeeds { 0 < result.0 <= stretch.size }
  claim if succeeds {
    rules.sound(result.1.record) and rules.keeps_text(stretch[..result.0], result.1.record)
  }

  // A record whose last field shares the record terminator is weighed as if it had its own.
  rewritten = closing.with_both_terminators(stretch)
  clues: [u8] = if rewritten is some(bytes) { bytes } else { stretch }
  layouts = directory.layouts(clues)
  if layouts.is_empty() { fail why_unreadable(stretch, :unreadable_directory) }
  candidates = best_readings(clues, layouts)
  if candidates.is_empty() { fail why_unreadable(stretch, :no_fit) }

  winner = candidates[clear_winner(candidates) else fail :ambiguous]
  if doubts.doubt(clues, winner) is some(reason) { fail reason }

  reading = if rewritten is none {
    winner.reading
  } else {
    closing.in_stretch(winner.reading, clues)
  }

  record = rebuild.rebuild(stretch, reading)
  changes = rebuild.changes(stretch[..reading.size], record, reading.fields.size)
  (reading.size, Repair { record, changes })
}

// Returns the best reading of each layout that has one.
fn best_readings(clues: [u8], layouts: [Layout]) -> List<Candidate> fails Reason {
  proved require every layout in layouts { directory.lists_directory(layout.entries, clues) }

  claim if succeeds {
    every found in result {
      directory.lists_directory(found.entries, clues) and found.reads(clues)
    }
  }

  var candidates = List<Candidate>()
  for layout in layouts {
    if search.best_reading(clues, layout) is some(best) { candidates.push(best) }
  }

  candidates
}

// Returns the index of the candidate that fits better than any other repair, if there is one.
fn clear_winner(candidates: [Candidate]) -> Int? {
  claim if result is some(index) { is_clear_winner(candidates, index) }
  claim if result is none {
    every index in 0..candidates.size { not is_clear_winner(candidates, index) }
  }

  index = try candidates.find_min_by(candidate => candidate.misfit)
  best = candidates[index]
  has_rival = candidates[..index].any(other => other.misfit == best.misfit)
    or candidates[index + 1..].any(other => other.misfit == best.misfit)
  if best.is_tied or has_rival { none } else { index }
}

spec fn is_clear_winner(candidates: [Candidate], index: Int) -> Bool {
  0 <= index < candidates.size
    and not candidates[index].is_tied
    and every other in 0..candidates.size {
      other == index or candidates[other].misfit > candidates[index].misfit
    }
}

// Gives the reviewer a likelier cause than `otherwise`, where the stretch shows one.
fn why_unreadable(stretch: [u8], otherwise: Reason) -> Reason {
  end = stretch.find(marc.record_terminator) else {
    is_short = marc.record_length(stretch) is some(length) and stretch.size < length
    return if is_short { :cut_short } else { otherwise }
  }

  fields = stretch[..end].split(marc.field_terminator).list()
  is_long =
    end >= marc.max_record_size or fields[1..].any(field => field.size >= marc.max_field_length)
  if is_long { :too_long } else { otherwise }
}
