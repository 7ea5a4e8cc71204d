// Decides whether a damaged record is repaired, and how.

import ./closing
import ./cuts { Cut }
import ./directory { Layout }
import ./doubts
import ./last_field
import ./line_breaks
import ./marc
import ./preparation { Prepared, prepare }
import ./reason { Reason }
import ./rebuild { Changes, Reading }
import ./rules
import ./search { Candidate }
import ./stand_ins
import ./ties

pub data Repair {
  // The record to load. It's sound.
  record: List<u8>,
  changes: Changes,
}

// What changes when a whole record's last field gets a terminator of its own.
pub const terminator_supplied = Changes {
  record_length: true,
  base_address: false,
  field_lengths: 0,
  field_positions: 0,
  terminators: true,
}

// What changes when a whole record gets real field terminators for its stand-ins.
pub const terminators_replaced = Changes { ..terminator_supplied, record_length: false }

// Every other way to cut the record, in any of those layouts, fits worse than the winner's.
spec fn has_no_equal(clues: [u8], layouts: [Layout], winner: Candidate) -> Bool {
  layouts.has(winner.layout)
    and search.is_route(clues, winner.layout, winner.route)
    and winner.takes(winner.route)
    and winner.reads(clues)
    and every layout in layouts {
      every route: List<Cut> {
        if search.is_route(clues, layout, route)
            and (layout != winner.layout or route != winner.route) {
          search.misfit_of(layout, route) > search.misfit_of(winner.layout, winner.route)
        }
      }
    }
}

spec fn wins(clues: [u8], winner: Candidate) -> Bool {
  opaque

  clues.size <= 1 << 48
    and directory.layouts(clues) returns _
    and has_no_equal(clues, directory.layouts(clues), winner)
}

// The record is made from the first `size` bytes of the stretch, and has the fields of the one
// reading that fits better than all the others. If it has a pair for each terminator, that's a
// reading of it with lone line feeds.
pub spec fn is_best_repair(stretch: [u8], size: Int, record: [u8]) -> Bool {
  opaque

  if stretch.size > 1 << 48 { return false }
  lone = line_breaks.shortened(stretch) else return is_best_without_pairs(stretch, size, record)
  not rules.has_one_stand_in_each(stretch) and any short in 0..=lone.bytes.size {
    lone.origin(short) == size and is_best_without_pairs(lone.bytes, short, record)
  }
}

// If it was weighed with field terminators in place of stand-ins, it's cut at just those.
spec fn is_best_without_pairs(stretch: [u8], size: Int, record: [u8]) -> Bool {
  opaque

  if stretch.size > 1 << 48 { return false }
  restored = stand_ins.with_terminators(stretch)
    else return is_winner(stretch, size, record) and not rules.has_one_stand_in_each(stretch)

  is_winner(restored, size, record) and rules.is_cut_at_stand_ins(stretch, record)
}

spec fn is_winner(stretch: [u8], size: Int, record: [u8]) -> Bool {
  opaque

  any winner: Candidate { is_repair_by(winner, stretch, size, record) }
}

spec fn is_repair_by(winner: Candidate, stretch: [u8], size: Int, record: [u8]) -> Bool {
  if stretch.size > 1 << 48 { return false }
  rewritten = closing.with_both_terminators(stretch) catch _ { return false }
  if rewritten is some(clues) {
    if clues.size == 0 { return false }
    reading = closing.in_stretch(winner.reading, clues)
    return wins(clues, winner)
      and reading.size == size
      and rebuild.keeps_fields(stretch, reading, record)
  }

  wins(stretch, winner)
    and winner.reading.size == size
    and rebuild.keeps_fields(stretch, winner.reading, record)
}

// Repairs the record that the stretch begins with. It also returns how much of the stretch that
// record covers.
pub fn repair(stretch: [u8]) -> (Size, Repair) fails Reason {
  claim never fails :padding
  claim if succeeds { 0 < result.0 <= stretch.size }
  claim if succeeds {
    rules.sound(result.1.record) and rules.keeps_text(stretch[..result.0], result.1.record)
  }

  claim if succeeds { is_best_repair(stretch, result.0, result.1.record) }

  prepared = prepare(stretch)
  (reading, record) = weigh(prepared)
  if prepared.had_stand_ins() {
    shortened = prepared.shortened()
    restored = prepared.restored()
    if not stand_ins.keeps_cuts(shortened, record) { fail :terminator_or_text }
    if last_field.may_end_in_padding(restored, reading) { fail :cut_short }
    proof stand_ins.keeps_text(shortened[..reading.size], restored[..reading.size], record)
  }

  size = prepared.covered(reading) else fail :terminator_or_text
  changes = rebuild.changes(stretch[..size], record, reading.fields.size)
  (size, Repair { record, changes })
}

// Returns the reading that fits best, and the record that it gives, unless there's a doubt about
// it.
fn weigh(prepared: Prepared) -> (Reading, List<u8>) fails Reason {
  proved require prepared.has_true_ending()

  claim never fails :padding
  claim if succeeds and result is (reading, record) {
    marc.entry_at(reading.fields.size) <= min(reading.size, record.size)
      and marc.entry_at(reading.fields.size) + 1 == rules.number(record, 12, 5)
      and reading.size <= prepared.restored().size
      and rules.sound(record)
      and rules.keeps_text(prepared.restored()[..reading.size], record)
      and is_winner(prepared.restored(), reading.size, record)
  }

  restored = prepared.restored()
  clues = prepared.clues()
  winner = choose(restored, clues) catch reason {
    is_cut = reason is :no_fit | :ambiguous and last_field.seems_cut_and_closed(restored)
    fail if is_cut { Reason.cut_short } else { reason }
  }

  if doubts.doubt(clues, winner, prepared.had_shared_terminator()) is some(reason) { fail reason }

  spec count = winner.reading.fields.size
  reading = prepared.reading_of_shortened(winner.reading)
  prove directory.has_directory(restored, count)
  prove reading.fields.size == count
  prove marc.entry_at(reading.fields.size) <= reading.size <= restored.size
  record = rebuild.rebuild(restored, reading)
  (reading, record)
}

// Returns the reading of the clues that fits better than any other.
fn choose(stretch: [u8], clues: [u8]) -> Candidate fails Reason {
  claim never fails :padding
  claim if succeeds {
    wins(clues, result)
      and directory.lists_directory(result.layout.entries, clues)
      and result.reads(clues)
  }

  layouts = directory.layouts(clues)
  if layouts.is_empty() { fail why_unreadable(stretch, :unreadable_directory) }
  var candidates = best_readings(clues, layouts)
  if candidates.is_empty() { fail why_unreadable(stretch, :no_fit) }

  index = clear_winner(candidates) else fail :ambiguous

  // Each rival is the best of its layout, so beating them all beats every route.
  prove has_no_equal(clues, layouts, candidates[index])
  candidates.swap_remove(index)
}

// Returns the readings of the shortened bytes that fit best, whatever doubts there are about them.
// Each layout gives up to `most`.
pub fn best_fits(prepared: Prepared, most: Size) -> List<Reading> fails Reason {
  clues = prepared.clues()
  candidates = best_readings(clues, directory.layouts(clues))
  least = candidates.map(candidate => candidate.misfit).min()
  var readings = List<Reading>()
  for candidate in candidates {
    if candidate.misfit != least { continue }
    for reading in take ties.readings(clues, candidate, most) {
      readings.push(prepared.reading_of_shortened(reading))
    }
  }

  readings
}

// Says whether two repairs fit equally well, or a shared terminator's lengths fit two ends. The
// stretch needn't look like a record.
pub fn is_tie(prepared: Prepared) -> Bool {
  clues = prepared.clues() catch reason { return reason is :no_fit }
  _ = choose(prepared.restored(), clues) catch reason { return reason is :ambiguous }
  false
}

// Returns the best reading of each layout that has one.
fn best_readings(clues: [u8], layouts: [Layout]) -> List<Candidate> fails Reason {
  proved require every layout in layouts { directory.lists_directory(layout.entries, clues) }

  claim never fails :padding
  claim if succeeds {
    every found in result {
      directory.lists_directory(found.layout.entries, clues) and found.reads(clues)
    }
  }

  claim if succeeds {
    (every found in result { layouts.has(found.layout) and found.is_best_of_layout(clues) })
      and every layout in layouts {
        search.has_no_route(clues, layout) or any found in result { found.layout == layout }
      }
  }

  var candidates = List<Candidate>()
  for layout in layouts {
    if search.best_reading(clues, layout) is some(best) { candidates.push(best) }
  }

  candidates
}

// Returns the index of the candidate that fits better than any other repair, if there is one.
fn clear_winner(candidates: [Candidate]) -> Int? {
  claim if result is some(index) { is_clear_winner(candidates, index) }
  claim if result is none {
    every index in 0..candidates.size { not is_clear_winner(candidates, index) }
  }

  index = try candidates.find_min_by(candidate => candidate.misfit)
  best = candidates[index]
  has_rival = candidates[..index].any(other => other.misfit == best.misfit)
    or candidates[index + 1..].any(other => other.misfit == best.misfit)
  if best.is_tied or has_rival { none } else { index }
}

spec fn is_clear_winner(candidates: [Candidate], index: Int) -> Bool {
  0 <= index < candidates.size
    and not candidates[index].is_tied
    and every other in 0..candidates.size {
      other == index or candidates[other].misfit > candidates[index].misfit
    }
}

// Gives the reviewer a likelier cause than `otherwise`, where the stretch shows one.
fn why_unreadable(stretch: [u8], otherwise: Reason) -> Reason {
  end = stretch.find(marc.record_terminator) else {
    is_short = marc.record_length(stretch) is some(length) and stretch.size < length
    return if is_short { :cut_short } else { otherwise }
  }

  fields = stretch[..end].split(marc.field_terminator).list()
  is_long =
    end >= marc.max_record_size or fields[1..].any(field => field.size >= marc.max_field_length)
  if is_long { :too_long } else { otherwise }
}
