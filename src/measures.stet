// Compares a field's text with a size that the directory declares for it. There are two measures,
// since there are two questions.
//
// - Does the number speak for this text at all? `fit` gives it the benefit of the doubt: it may
//   count bytes or characters, and it may have counted a stray terminator. The search weighs cuts
//   by that.
// - What does the number count? `Piece.fits` takes one unit at a time, and never counts a stray.
//   That tells a field that's whole in characters from one that was cut short in bytes.

import ./directory { Distance, Entry }
import ./marc { is_terminator }
import ./weights

// How well a number from the directory describes some text.
pub table Fit   | misfit: Int {
  exact         | 0
  in_characters | weights.counted_characters
  wrong         | weights.wrong_number
}

pub fn fit(declared: Distance?, text: [u8]) -> Fit {
  size = (declared else return :wrong) - 1

  // A stray terminator may have come before or after the field was measured.
  if size == text.size or size == text.size - text.count(is_terminator) { return :exact }
  if size == characters_in(text) { :in_characters } else { :wrong }
}

pub fn has_its_length(entry: Entry, text: [u8]) -> Bool { fit(entry.length, text) != :wrong }

pub fn has_its_room(entry: Entry, text: [u8]) -> Bool { fit(entry.room, text) != :wrong }

pub fn is_vouched_for(entry: Entry, text: [u8]) -> Bool {
  has_its_length(entry, text) or has_its_room(entry, text)
}

pub fn fits_exactly(entry: Entry, text: [u8]) -> Bool {
  fit(entry.length, text) == :exact or fit(entry.room, text) == :exact
}

// What a directory's numbers count.
pub type Unit = bytes | characters

// Returns the length that an entry would give the text, which counts one terminator after it.
pub fn Unit.length_of(self, text: [u8]) -> Int { text.count(byte => @counts(byte)) + 1 }

fn Unit.counts(self, byte: u8) -> Bool {
  not is_terminator(byte) and (self is :bytes or not is_continuation(byte))
}

// Some bytes that are taken for a field, and the one number that they're held to.
pub data Piece { text: [u8], declared: Distance? }

// Holds the text to its entry's length, or to its room if it doesn't have that length. An entry
// only has a room in some layout, so the fields of a ruling are held to their lengths alone.
pub fn piece_of(entry: Entry, text: [u8]) -> Piece {
  Piece { text, declared: if has_its_length(entry, text) { entry.length } else { entry.room } }
}

pub fn Piece.fits(self, unit: Unit) -> Bool { @declared == unit.length_of(@text) }

pub fn Piece.fits_either(self) -> Bool { @fits(:bytes) or @fits(:characters) }

pub fn Piece.fits_only_in_bytes(self) -> Bool { @fits(:bytes) and not @fits(:characters) }

// Says whether some piece fits only in characters, and so shows that the directory counts those.
pub fn show_characters(pieces: [Piece]) -> Bool {
  pieces.any(piece => piece.fits(:characters) and not piece.fits(:bytes))
}

pub fn characters_in(text: [u8]) -> Int { text.count(byte => not is_continuation(byte)) }

pub fn is_continuation(byte: u8) -> Bool { byte is 0x80..=0xbf }
