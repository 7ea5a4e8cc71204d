// Says whether a record has all of the field that's stored last, or was cut short.
//
// A cut can't always be told from an edit, and the two halves of this file lean opposite ways. A
// repair has beaten every other reading, so it's only stopped by a sign of a cut. A proposal that
// nobody will look at has been doubted already, so it has to show that its last field is whole.

import ./cuts
import ./directory { Entry }
import ./framing
import ./marc { entry_at, field_terminator, is_terminator, record_terminator }
import ./measures { Piece, Unit, characters_in }
import ./placing { Placed }
import ./reason { Reason }
import ./rebuild { Reading }
import ./rules
import ./rulings { Ruling }
import ./search { Candidate }
import ./stand_ins

// Signs that stop a repair

// Says whether the record terminator alone closes the last field, and that lacks characters. With
// `is_shared`, the field terminator before it was only added for the weighing.
pub fn is_cut_and_closed(stretch: [u8], candidate: Candidate, is_shared: Bool) -> Bool {
  proved require candidate.reads(stretch)

  closing = cuts.terminators_around(stretch, candidate.reading.size)
  (is_shared or (closing.has(record_terminator) and not closing.has(field_terminator)))
    and lacks_characters(
      candidate.layout.entries,
      candidate.reading.fields.map(field => stretch[field.start..field.end]),
    )
}

// Asks the same where there's no best repair, of the fields that the terminators mark out.
pub fn seems_cut_and_closed(stretch: [u8]) -> Bool {
  (record, rest) = stretch.cut(record_terminator)
  if record.last() == field_terminator or (rest else return false).has(field_terminator) {
    return false
  }

  layouts = directory.layouts(record)
  entries = (layouts.min_by(layout => layout.misfit) else return false).entries
  texts = marked_out(record, entries.size)
  texts.size == entries.size
    and texts.last() is some(last)
    and not last.is_empty()
    and lacks_characters(entries, texts)
}

// Says whether the last of the texts is too short in characters, though another shows that the
// directory counts them. Part of a character doesn't count.
fn lacks_characters(entries: [Entry], texts: [[u8]]) -> Bool {
  require entries.size == texts.size

  text = texts.last() else return false
  entry = entries[texts.size - 1]
  goes_by_room = not measures.has_its_length(entry, text) and measures.has_its_room(entry, text)
  characters = Unit.characters.length_of(text.trim_partial_char())
  is_short =
    (entry.length else 0) > characters or (goes_by_room and (entry.room else 0) > characters)
  is_short
    and measures.show_characters(
      List.filled_by(texts.size - 1, i => measures.piece_of(entries[i], texts[i]))
    )
}

// Without its last field terminator, a record has only numbers to say that its text is all there.
// It isn't enough for one of them to fit, if another clue says that the text went on.
pub fn doubt_if_unclosed(placed: [Placed], rest: [u8]) -> Reason? {
  last = try placed.last()
  if last.is_closed() { return none }
  if last.next_byte == record_terminator {
    splits_a_character = last.text.trim_partial_char() != last.text
      and rest.first() is some(byte)
      and measures.is_continuation(byte)
    may_be_stray = splits_a_character or (mixes_units(placed) and not rest.all(framing.is_padding))
    return if may_be_stray { :no_fit } else { none }
  }

  // The room is one short if the record shared its last terminator, so it can't overrule the
  // length.
  is_short = last.entry.length is some(length) and length > last.text.size + 1
  if is_short or mixes_units(placed) or stops_in_a_character(last.text) { return :cut_short }

  // With no terminator on either side, the field may lie further on, and end in those blanks.
  is_adrift = placed.get(placed.size - 2) is some(before) and not before.is_closed()
  if is_adrift and last.next_byte == ' ' { :terminator_or_text } else { none }
}

// A count of characters also fits the start of its field, if it's read as bytes. Says whether a
// field was ended by reading it so, though another shows that the directory counts characters.
fn mixes_units(placed: [Placed]) -> Bool {
  placed.any(field => not field.is_closed() and field.piece().fits_only_in_bytes())
    and measures.show_characters(placed.map(field => field.piece()))
}

// It takes a whole character before the partial one to show that the text is UTF-8.
fn stops_in_a_character(text: [u8]) -> Bool {
  whole = text.trim_partial_char()
  whole.size < text.size and not whole.is_ascii() and whole.utf8() is not none
}

// The stand-in that closes the last field may be padding after a record that was cut short. Says
// whether it looks so: the field has too few bytes, and no record terminator closes the record.
pub fn may_end_in_padding(restored: [u8], reading: Reading) -> Bool {
  require reading.size <= restored.size

  last = reading.fields.last() else return false
  marc.field_length(restored, last.entry) is some(length)
    and length > last.end - last.start + 1
    and not cuts.terminators_around(restored, reading.size).has(record_terminator)
}

// What a proposal has to show

// Says whether a record that's read by the ruling may have lost the end of its text.
pub fn may_be_cut(stretch: [u8], ruling: Ruling) -> Bool {
  not is_whole(stretch, ruling) or stops_early(stretch[..ruling.covered], ruling.ranges.size)
}

// Says whether the ruling's last field is closed, or has just its length.
pub fn is_whole(stretch: [u8], ruling: Ruling) -> Bool {
  claim if result { ruling.keeps_last_field(stretch) }

  reading = rulings.reading_of(ruling, stretch) else return false
  prove every entry, range in ruling.ranges {
    if range.size > 0 and every other in ruling.ranges { other.start <= range.start } {
      reading.fields.last()?.entry == entry
    }
  } by {
    rulings.latest_is_last(reading.fields, ruling.ranges, entry)
  }

  if is_closed(stretch, reading) { return true }
  pieces = reading.fields.map(field => Piece {
    text: stretch[field.start..field.end],
    declared: marc.field_length(stretch, field.entry),
  })

  surplus(pieces) == 0
}

// Returns how much longer the last piece is than its entry says, padding aside. That's counted in
// whole characters if another fits only in characters.
fn surplus(pieces: [Piece]) -> Int? {
  claim if result == 0 {
    pieces.last() is some(last)
      and last.declared is some(length)
      and rules.reaches_length(last.text, length)
  }

  last = try pieces.last()
  text = without_terminators(without_padding(last.text))
  in_characters = measures.show_characters(pieces[..pieces.size - 1])
  size = if in_characters { characters_in(text.trim_partial_char()) } else { text.size }
  size + 1 - (try last.declared)
}

fn is_closed(stretch: [u8], reading: Reading) -> Bool {
  proved require reading.lies_in(stretch)

  // An empty field's terminator follows the one before it, so each that comes last takes one more.
  fields = reading.fields
  filled = fields.find_last_where(field => field.start < field.end) else -1
  text_end = fields.get(filled)?.end else entry_at(fields.size)
  closes(stretch[text_end..reading.size], fields.size - filled)
}

// Says whether the bytes after a record's text close that many fields. A line feed, or the like,
// may be padding after a cut, unless the record terminator follows it.
fn closes(ending: [u8], count: Int) -> Bool {
  ending.count(byte => byte == field_terminator) >= count
    or (ending.last() == record_terminator
      and ending.count(byte => stand_ins.can_stand_in(byte) or byte == field_terminator) >= count)
}

// A ruling can hide a cut, by splitting or shifting earlier fields to make up a last one. Says
// whether the terminators agree with the directory until the text stops, and it lists more.
fn stops_early(record: [u8], count: Size) -> Bool {
  if record.size <= entry_at(count) { return false }
  end = max(without_padding(record).size, entry_at(count) + 1)
  texts = marked_out(record[..end], count)
  if texts.size > count or closes(record[end..], count + 1 - texts.size) { return false }

  stored = List
    .filled_by(count, entry => entry)
    .sorted_by(entry => marc.field_position(record, entry) else 0)
  pieces = List.filled_by(texts.size, i => Piece {
    text: texts[i],
    declared: marc.field_length(record, stored[i]),
  })

  last = pieces.last() else return false
  is_short = surplus(pieces) is some(more) and more < 0
  (is_short or (last.fits_either() and pieces.size < count))
    and pieces[..pieces.size - 1].all(piece => piece.fits_either())
}

// Splits what follows a directory of that many entries at whatever closes it, since that byte may
// stand for each field terminator.
fn marked_out(record: [u8], count: Size) -> List<[u8]> {
  terminator = record.get(entry_at(count)) else return []
  record[entry_at(count) + 1..].split(terminator).list()
}

fn without_padding(bytes: [u8]) -> [u8] {
  last = bytes.find_last_where(byte => not framing.is_padding(byte) and not is_terminator(byte))
  bytes[..(last else -1) + 1]
}

fn without_terminators(bytes: [u8]) -> List<u8> { bytes.filter(byte => not is_terminator(byte)) }
