// Says whether a record that nobody will look at has all of the field that's stored last. A cut
// can't always be told from an edit, so the field has to be closed, or have just its length.

import ./cuts { characters_in }
import ./framing
import ./marc { Number, entry_at, field_terminator, is_terminator, record_terminator }
import ./rebuild { Reading }
import ./rules
import ./rulings { Ruling }
import ./stand_ins

pub fn is_whole(stretch: [u8], ruling: Ruling) -> Bool {
  claim if result { ruling.keeps_last_field(stretch) }

  reading = rulings.reading_of(ruling, stretch) else return false
  pieces = reading.fields.map(field => Piece {
    text: stretch[field.start..field.end],
    length: marc.field_length(stretch, field.entry),
  })

  prove every entry, range in ruling.ranges {
    if range.size > 0 and every other in ruling.ranges { other.start <= range.start } {
      reading.fields.last()?.entry == entry
    }
  } by {
    rulings.latest_is_last(reading.fields, ruling.ranges, entry)
  }

  is_closed(stretch, reading) or surplus(pieces) == 0
}

// Some bytes that are taken for a field, and the length that its entry declares.
data Piece { text: [u8], length: Number? }

// Returns how much longer the last piece is than its entry says, padding aside. That's counted in
// whole characters if another fits only in characters.
fn surplus(pieces: [Piece]) -> Int? {
  claim if result == 0 {
    pieces.last() is some(last)
      and last.length is some(length)
      and rules.reaches_length(last.text, length)
  }

  last = try pieces.last()
  text = without_terminators(without_padding(last.text))
  in_characters = pieces[..pieces.size - 1].any(piece => piece.fits_only_in_characters())
  size = if in_characters { characters_in(text.trim_partial_char()) } else { text.size }
  size + 1 - (try last.length)
}

fn Piece.fits(self) -> Bool {
  @length == without_terminators(@text).size + 1 or @fits_only_in_characters()
}

fn Piece.fits_only_in_characters(self) -> Bool {
  text = without_terminators(@text)
  characters_in(text) < text.size and @length == characters_in(text) + 1
}

fn is_closed(stretch: [u8], reading: Reading) -> Bool {
  proved require reading.lies_in(stretch)

  // An empty field's terminator follows the one before it, so each that comes last takes one more.
  fields = reading.fields
  filled = fields.find_last_where(field => field.start < field.end) else -1
  text_end = fields.get(filled)?.end else entry_at(fields.size)
  closes(stretch[text_end..reading.size], fields.size - filled)
}

// Says whether the bytes after a record's text close that many fields. A line feed, or the like,
// may be padding after a cut, unless the record terminator follows it.
fn closes(ending: [u8], count: Int) -> Bool {
  ending.count(byte => byte == field_terminator) >= count
    or (ending.last() == record_terminator
      and ending.count(byte => stand_ins.can_stand_in(byte) or byte == field_terminator) >= count)
}

// A ruling can hide a cut, by splitting or shifting earlier fields to make up a last one. Says
// whether the terminators agree with the directory until the text stops, and it lists more.
pub fn stops_early(record: [u8], count: Size) -> Bool {
  // Whatever closes the directory may stand for each field terminator.
  terminator = record.get(entry_at(count)) else return false
  body = record[entry_at(count) + 1..]
  text = without_padding(body)
  texts = text.split(terminator).list()
  if texts.size > count or closes(body[text.size..], count + 1 - texts.size) { return false }

  stored = List
    .filled_by(count, entry => entry)
    .sorted_by(entry => marc.field_position(record, entry) else 0)
  pieces = List.filled_by(texts.size, i => Piece {
    text: texts[i],
    length: marc.field_length(record, stored[i]),
  })

  last = pieces.last() else return false
  is_short = surplus(pieces) is some(more) and more < 0
  (is_short or (last.fits() and pieces.size < count))
    and pieces[..pieces.size - 1].all(piece => piece.fits())
}

fn without_padding(bytes: [u8]) -> [u8] {
  last = bytes.find_last_where(byte => not framing.is_padding(byte) and not is_terminator(byte))
  bytes[..(last else -1) + 1]
}

fn without_terminators(bytes: [u8]) -> List<u8> { bytes.filter(byte => not is_terminator(byte)) }
