// Rewrites a stretch's odd terminators as usual ones, so that the search knows only one kind.
// Repairs, proposals and `accept` all start from here, and so they all see a stretch alike.

import ./closing
import ./directory
import ./line_breaks { Shortened }
import ./marc { entry_at }
import ./reason { Reason }
import ./rebuild { Reading }
import ./rulings { Ruling }
import ./stand_ins

// A stretch, and what each step made of it. A step that had nothing to change is none.
pub type Prepared {
  pub readonly stretch: [u8],
  without_pairs: Shortened?,
  without_stand_ins: List<u8>?,
  ending: Ending,
}
  claim @ending is not :unclear(:padding) and if @ending is :shared(both) { both.size > 0 }

// What closes the last field. If it shares the record terminator, this has the record with both, or
// else the reason that it can't be written so.
type Ending = own | shared(List<u8>) | unclear(Reason)

// It's what step 3 makes of the bytes, for the claim that a repair is the best reading of those.
pub spec fn Prepared.has_true_ending(self) -> Bool {
  if @restored().size > 1 << 48 { return false }
  if @ending is :shared(kept) and not closing.hides_no_terminator(kept, @restored()) {
    return false
  }

  both = closing.with_both_terminators(@restored()) catch _ { return @ending is :unclear(_) }
  if both is some(bytes) { @ending is :shared(kept) and kept == bytes } else { @ending is :own }
}

// Each step works on what the one before it gave.
pub fn prepare(stretch: [u8]) -> Prepared {
  // 1. Each pair becomes a lone line feed, which is a stand-in like any other.
  without_pairs = line_breaks.shortened(stretch)
  shortened: [u8] = if without_pairs is some(lone) { lone.bytes } else { stretch }

  // 2. Each stand-in becomes a field terminator.
  without_stand_ins = stand_ins.with_terminators(shortened)
  restored: [u8] = if without_stand_ins is some(real) { real } else { shortened }

  // 3. A last field that shares the record terminator gets a terminator of its own.
  ending = ending_of(restored)

  Prepared { stretch, without_pairs, without_stand_ins, ending }
}

fn ending_of(restored: [u8]) -> Ending {
  both = closing.with_both_terminators(restored) catch reason { return :unclear(reason) }
  :shared(both else return :own)
}

// The bytes after step 1. The later steps move no text, so a field's range is a range of these.
pub fn Prepared.shortened(self) -> [u8] {
  if @without_pairs is some(lone) { lone.bytes } else { @stretch }
}

// The bytes after step 2. A repaired record is written from these.
pub fn Prepared.restored(self) -> [u8] {
  if @without_stand_ins is some(real) { real } else { @shortened() }
}

// The bytes after step 3, which are only for weighing.
pub fn Prepared.clues(self) -> [u8] fails Reason {
  match @ending {
    :own => @restored()
    :shared(both) => both
    :unclear(reason) => fail reason
  }
}

// Says whether step 2 found just one stand-in for the directory and one for each field.
pub fn Prepared.had_stand_ins(self) -> Bool { @without_stand_ins is not none }

pub fn Prepared.had_shared_terminator(self) -> Bool { @ending is :shared(_) }

// Turns a reading of the clues into one of the shortened bytes.
pub fn Prepared.reading_of_shortened(self, take reading: Reading) -> Reading {
  if @ending is :shared(both) { closing.in_stretch(reading, both) } else { reading }
}

// Returns how much of the stretch a reading of the shortened bytes covers. It's none if the reading
// has a pair anywhere but between fields.
pub fn Prepared.covered(self, reading: Reading) -> Size? {
  if @without_pairs is some(lone) { lone.covered(reading) } else { reading.size }
}

// Turns a ruling on the shortened bytes into one on the stretch.
pub fn Prepared.ruling_on_stretch(self, ruling: Ruling) -> Ruling? {
  if @without_pairs is some(lone) { lone.lengthen(ruling) } else { ruling }
}

// Turns a ruling on the stretch into one on the shortened bytes. It's none if a field would hold
// any part of a pair.
pub fn Prepared.ruling_on_shortened(self, ruling: Ruling) -> Ruling? {
  if @without_pairs is some(lone) { lone.shorten(ruling) } else { ruling }
}

// Returns each number of entries that the directory can be read with, as a repair would read it. A
// reviewer may take pairs for text, so the counts without step 1 are given too, and come first.
pub fn entry_counts(stretch: [u8]) -> List<Size> {
  claim every count in result { directory.has_directory(stretch, count) }

  var counts = stand_ins.entry_counts(stretch)
  lone = line_breaks.shortened(stretch) else return counts
  for count in stand_ins.entry_counts(lone.bytes) {
    if lone.begins_as_it_did(entry_at(count)) { counts.push_unique(count) }
  }

  counts
}
