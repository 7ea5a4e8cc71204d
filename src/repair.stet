// Decides whether a damaged record is repaired, and how.

import ./closing
import ./cuts { Cut }
import ./directory { Layout }
import ./doubts
import ./last_field
import ./line_breaks
import ./marc
import ./reason { Reason }
import ./rebuild { Changes, Reading }
import ./rules
import ./search { Candidate }
import ./stand_ins
import ./ties

pub data Repair {
  // The record to load. It's sound.
  record: List<u8>,
  changes: Changes,
}

// What changes when a whole record's last field gets a terminator of its own.
pub const terminator_supplied = Changes {
  record_length: true,
  base_address: false,
  field_lengths: 0,
  field_positions: 0,
  terminators: true,
}

// What changes when a whole record gets real field terminators for its stand-ins.
pub const terminators_replaced = Changes { ..terminator_supplied, record_length: false }

// Every other way to cut the record, in any of those layouts, fits worse than the winner's.
spec fn has_no_equal(clues: [u8], layouts: [Layout], winner: Candidate) -> Bool {
  layouts.has(winner.layout)
    and search.is_route(clues, winner.layout, winner.route)
    and winner.takes(winner.route)
    and winner.reads(clues)
    and every layout in layouts {
      every route: List<Cut> {
        if search.is_route(clues, layout, route)
            and (layout != winner.layout or route != winner.route) {
          search.misfit_of(layout, route) > search.misfit_of(winner.layout, winner.route)
        }
      }
    }
}

spec fn wins(clues: [u8], winner: Candidate) -> Bool {
  opaque

  clues.size <= 1 << 48
    and directory.layouts(clues) returns _
    and has_no_equal(clues, directory.layouts(clues), winner)
}

// The record is made from the first `size` bytes of the stretch, and has the fields of the one
// reading that fits better than all the others. If it has a pair for each terminator, that's a
// reading of it with lone line feeds.
pub spec fn is_best_repair(stretch: [u8], size: Int, record: [u8]) -> Bool {
  opaque

  if stretch.size > 1 << 48 { return false }
  lone = line_breaks.shortened(stretch) else return is_best_as_it_is(stretch, size, record)
  not rules.has_one_stand_in_each(stretch) and any short in 0..=lone.bytes.size {
    lone.origin(short) == size and is_best_as_it_is(lone.bytes, short, record)
  }
}

// If it was weighed with field terminators in place of stand-ins, it's cut at just those.
spec fn is_best_as_it_is(stretch: [u8], size: Int, record: [u8]) -> Bool {
  opaque

  if stretch.size > 1 << 48 { return false }
  restored = stand_ins.with_terminators(stretch)
    else return is_winner(stretch, size, record) and not rules.has_one_stand_in_each(stretch)

  is_winner(restored, size, record) and rules.is_cut_at_stand_ins(stretch, record)
}

spec fn is_winner(stretch: [u8], size: Int, record: [u8]) -> Bool {
  opaque

  any winner: Candidate { is_repair_by(winner, stretch, size, record) }
}

spec fn is_repair_by(winner: Candidate, stretch: [u8], size: Int, record: [u8]) -> Bool {
  if stretch.size > 1 << 48 { return false }
  rewritten = closing.with_both_terminators(stretch) catch _ { return false }
  if rewritten is some(clues) {
    if clues.size == 0 { return false }
    reading = closing.in_stretch(winner.reading, clues)
    return wins(clues, winner)
      and reading.size == size
      and rebuild.keeps_fields(stretch, reading, record)
  }

  wins(stretch, winner)
    and winner.reading.size == size
    and rebuild.keeps_fields(stretch, winner.reading, record)
}

// Repairs the record that the stretch begins with. It also returns how much of the stretch that
// record covers.
pub fn repair(stretch: [u8]) -> (Size, Repair) fails Reason {
  claim never fails :padding
  claim if succeeds { 0 < result.0 <= stretch.size }
  claim if succeeds {
    rules.sound(result.1.record) and rules.keeps_text(stretch[..result.0], result.1.record)
  }

  claim if succeeds { is_best_repair(stretch, result.0, result.1.record) }

  lone = line_breaks.shortened(stretch)
  (reading, record) = weigh_stand_ins(if lone is some(short) { short.bytes } else { stretch })
  size = if lone is some(short) {
    short.covered(reading) else fail :terminator_or_text
  } else {
    reading.size
  }

  changes = rebuild.changes(stretch[..size], record, reading.fields.size)
  (size, Repair { record, changes })
}

// A record that has stand-ins for its field terminators is weighed as if it had real ones.
fn weigh_stand_ins(stretch: [u8]) -> (Reading, List<u8>) fails Reason {
  claim never fails :padding
  claim if succeeds and result is (reading, record) {
    marc.entry_at(reading.fields.size) <= min(reading.size, record.size)
      and marc.entry_at(reading.fields.size) + 1 == rules.number(record, 12, 5)
      and reading.size <= stretch.size
      and rules.sound(record)
      and rules.keeps_text(stretch[..reading.size], record)
      and is_best_as_it_is(stretch, reading.size, record)
  }

  restored = stand_ins.with_terminators(stretch)
  bytes: [u8] = if restored is some(real) { real } else { stretch }
  (reading, record) = weigh(bytes)
  if restored is not none {
    if not stand_ins.keeps_cuts(stretch, record) { fail :terminator_or_text }
    if last_field.may_end_in_padding(bytes, reading) { fail :cut_short }
    proof stand_ins.keeps_text(stretch[..reading.size], bytes[..reading.size], record)
  }

  (reading, record)
}

// Returns the reading that fits best, and the record that it gives, unless there's a doubt about
// it.
fn weigh(stretch: [u8]) -> (Reading, List<u8>) fails Reason {
  claim never fails :padding
  claim if succeeds and result is (reading, record) {
    marc.entry_at(reading.fields.size) <= min(reading.size, record.size)
      and marc.entry_at(reading.fields.size) + 1 == rules.number(record, 12, 5)
      and reading.size <= stretch.size
      and rules.sound(record)
      and rules.keeps_text(stretch[..reading.size], record)
      and is_winner(stretch, reading.size, record)
  }

  // A record whose last field shares the record terminator is weighed as if it had its own.
  rewritten = closing.with_both_terminators(stretch)
  clues: [u8] = if rewritten is some(bytes) { bytes } else { stretch }
  winner = choose(stretch, clues) catch reason {
    is_cut = reason is :no_fit | :ambiguous and last_field.seems_cut_and_closed(stretch)
    fail if is_cut { Reason.cut_short } else { reason }
  }

  if doubts.doubt(clues, winner, is_shared: rewritten is not none) is some(reason) { fail reason }

  reading = if rewritten is none {
    winner.reading
  } else {
    closing.in_stretch(winner.reading, clues)
  }

  record = rebuild.rebuild(stretch, reading)
  (reading, record)
}

// Returns the reading of the clues that fits better than any other.
fn choose(stretch: [u8], clues: [u8]) -> Candidate fails Reason {
  claim never fails :padding
  claim if succeeds {
    wins(clues, result)
      and directory.lists_directory(result.layout.entries, clues)
      and result.reads(clues)
  }

  layouts = directory.layouts(clues)
  if layouts.is_empty() { fail why_unreadable(stretch, :unreadable_directory) }
  var candidates = best_readings(clues, layouts)
  if candidates.is_empty() { fail why_unreadable(stretch, :no_fit) }

  index = clear_winner(candidates) else fail :ambiguous

  // Each rival is the best of its layout, so beating them all beats every route.
  prove has_no_equal(clues, layouts, candidates[index])
  candidates.swap_remove(index)
}

// Returns the readings that fit best, whatever doubts there are about them. The stretch is weighed
// as it is for a repair, and each layout gives up to `most`.
pub fn best_fits(stretch: [u8], most: Size) -> List<Reading> fails Reason {
  restored = stand_ins.with_terminators(stretch)
  bytes: [u8] = if restored is some(real) { real } else { stretch }
  rewritten = closing.with_both_terminators(bytes)
  clues: [u8] = if rewritten is some(both) { both } else { bytes }

  candidates = best_readings(clues, directory.layouts(clues))
  least = candidates.map(candidate => candidate.misfit).min()
  var readings = List<Reading>()
  for candidate in candidates {
    if candidate.misfit == least { readings.append(ties.readings(clues, candidate, most)) }
  }

  if rewritten is none { return readings }
  readings.map(reading => closing.in_stretch(reading, clues))
}

// Says whether two repairs fit equally well, or a shared terminator's lengths fit two ends. The
// stretch is weighed as it is for a repair, whether or not it looks like a record.
pub fn is_tie(stretch: [u8]) -> Bool {
  restored = stand_ins.with_terminators(stretch)
  bytes: [u8] = if restored is some(real) { real } else { stretch }
  rewritten = closing.with_both_terminators(bytes) catch reason { return reason is :no_fit }
  clues: [u8] = if rewritten is some(both) { both } else { bytes }
  _ = choose(bytes, clues) catch reason { return reason is :ambiguous }
  false
}

// Returns the best reading of each layout that has one.
fn best_readings(clues: [u8], layouts: [Layout]) -> List<Candidate> fails Reason {
  proved require every layout in layouts { directory.lists_directory(layout.entries, clues) }

  claim never fails :padding
  claim if succeeds {
    every found in result {
      directory.lists_directory(found.layout.entries, clues) and found.reads(clues)
    }
  }

  claim if succeeds {
    (every found in result { layouts.has(found.layout) and found.is_best_of_layout(clues) })
      and every layout in layouts {
        search.has_no_route(clues, layout) or any found in result { found.layout == layout }
      }
  }

  var candidates = List<Candidate>()
  for layout in layouts {
    if search.best_reading(clues, layout) is some(best) { candidates.push(best) }
  }

  candidates
}

// Returns the index of the candidate that fits better than any other repair, if there is one.
fn clear_winner(candidates: [Candidate]) -> Int? {
  claim if result is some(index) { is_clear_winner(candidates, index) }
  claim if result is none {
    every index in 0..candidates.size { not is_clear_winner(candidates, index) }
  }

  index = try candidates.find_min_by(candidate => candidate.misfit)
  best = candidates[index]
  has_rival = candidates[..index].any(other => other.misfit == best.misfit)
    or candidates[index + 1..].any(other => other.misfit == best.misfit)
  if best.is_tied or has_rival { none } else { index }
}

spec fn is_clear_winner(candidates: [Candidate], index: Int) -> Bool {
  0 <= index < candidates.size
    and not candidates[index].is_tied
    and every other in 0..candidates.size {
      other == index or candidates[other].misfit > candidates[index].misfit
    }
}

// Gives the reviewer a likelier cause than `otherwise`, where the stretch shows one.
fn why_unreadable(stretch: [u8], otherwise: Reason) -> Reason {
  end = stretch.find(marc.record_terminator) else {
    is_short = marc.record_length(stretch) is some(length) and stretch.size < length
    return if is_short { :cut_short } else { otherwise }
  }

  fields = stretch[..end].split(marc.field_terminator).list()
  is_long =
    end >= marc.max_record_size or fields[1..].any(field => field.size >= marc.max_field_length)
  if is_long { :too_long } else { otherwise }
}
