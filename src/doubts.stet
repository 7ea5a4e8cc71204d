// The best repair can still be a bad one. These are the signs that it would put text under the
// wrong tag, or pass off part of a record as the whole.

import ./cuts
import ./directory { Entry, Form }
import ./framing
import ./last_field
import ./marc { Number, field_terminator }
import ./measures { Piece, Unit }
import ./reason { Reason }
import ./rebuild { Field, Reading }
import ./search { Candidate }
import ./stand_ins

// Returns why a person should look at the repair, if there's a reason. With `is_shared`, the last
// field's terminator was only added for the weighing.
pub fn doubt(stretch: [u8], candidate: Candidate, is_shared: Bool) -> Reason? {
  proved require candidate.reads(stretch)

  fields = candidate.reading.fields
  entries = candidate.layout.entries
  placed = List.filled_by(fields.size, i => Placed {
    entry: entries[i],
    position: marc.field_position(stretch, fields[i].entry),
    text: stretch[fields[i].start..fields[i].end],
    next_byte: stretch.get(fields[i].end),
  })

  // This goes first, since fields in the wrong places raise other doubts that `accept` overrules.
  if fits_in_another_order(stretch, candidate.reading) { return :unsure_order }

  closing = cuts.terminators_around(stretch, candidate.reading.size)
  ends_at_record_terminator =
    is_shared or (closing.has(marc.record_terminator) and not closing.has(field_terminator))
  if ends_at_record_terminator
      and last_field.lacks_characters(entries, placed.map(field => field.text)) {
    return :cut_short
  }

  if placed.any(is_unlike_tag) { return :unlike_tag }
  if doubt_about_end(placed, stretch[candidate.reading.size..]) is some(reason) { return reason }
  if looks_spliced(placed) { return :different_text }
  if has_other_order(placed) { return :unsure_order }

  if may_misread_stand_ins(stretch, fields, placed) { :terminator_or_text } else { none }
}

// An entry with its declared position, the text that the repair gives it, and the byte after that.
data Placed { entry: Entry, position: Number?, text: [u8], next_byte: u8? }

fn Placed.is_closed(self) -> Bool { @next_byte == field_terminator }

fn Placed.piece(self) -> Piece { measures.piece_of(@entry, @text) }

// Says whether the positions leave the entry just the room that its length or its text needs.
fn Placed.is_in_sequence(self) -> Bool {
  (@entry.room is not none and @entry.room == @entry.length) or measures.has_its_room(@entry, @text)
}

// Catalogs do have misshapen fields, but it takes an exact number to believe in one.
fn is_unlike_tag(field: Placed) -> Bool {
  not measures.fits_exactly(field.entry, field.text) and not field.entry.form.suits(field.text)
}

// Without its last field terminator, a record has only numbers to say that its text is all there.
// It isn't enough for one of them to fit, if another clue says that the text went on.
fn doubt_about_end(placed: [Placed], rest: [u8]) -> Reason? {
  last = try placed.last()
  if last.is_closed() { return none }
  if last.next_byte == marc.record_terminator {
    splits_a_character = last.text.trim_partial_char() != last.text
      and rest.first() is some(byte)
      and measures.is_continuation(byte)
    may_be_stray = splits_a_character or (mixes_units(placed) and not rest.all(framing.is_padding))
    return if may_be_stray { :no_fit } else { none }
  }

  // The room is one short if the record shared its last terminator, so it can't overrule the
  // length.
  is_short = last.entry.length is some(length) and length > last.text.size + 1
  if is_short or mixes_units(placed) or stops_in_a_character(last.text) { return :cut_short }

  // With no terminator on either side, the field may lie further on, and end in those blanks.
  is_adrift = placed.get(placed.size - 2) is some(before) and not before.is_closed()
  if is_adrift and last.next_byte == ' ' { :terminator_or_text } else { none }
}

// A count of characters also fits the start of its field, if it's read as bytes. Says whether a
// field was ended by reading it so, though another shows that the directory counts characters.
fn mixes_units(placed: [Placed]) -> Bool {
  placed.any(field => not field.is_closed() and field.piece().fits_only_in_bytes())
    and measures.show_characters(placed.map(field => field.piece()))
}

// It takes a whole character before the partial one to show that the text is UTF-8.
fn stops_in_a_character(text: [u8]) -> Bool {
  whole = text.trim_partial_char()
  whole.size < text.size and not whole.is_ascii() and whole.utf8() is not none
}

// Where a record has too many stand-ins for its field terminators, or too few, only the lengths
// tell them from text. A field that has shrunk can still reach its length, by taking in its
// stand-in.
fn may_misread_stand_ins(stretch: [u8], fields: [Field], placed: [Placed]) -> Bool {
  require fields.size == placed.size

  stand_in = stretch.get(marc.entry_at(fields.size)) else return false
  last = fields.last() else return false
  if not stand_ins.can_stand_in(stand_in)
      or stretch.first_items(last.end + 1).has(field_terminator) {
    return false
  }

  any i, field in placed {
    is_closed = field.next_byte == stand_in and fields.get(i + 1)?.start != fields[i].end
    not measures.has_its_length(field.entry, field.text)
      or (field.text.has(stand_in) and not is_closed)
  }
}

// The stand-in that closes the last field may be padding after a record that was cut short. Says
// whether it looks so: the field has too few bytes, and no record terminator closes the record.
pub fn may_end_in_padding(restored: [u8], reading: Reading) -> Bool {
  require reading.size <= restored.size

  last = reading.fields.last() else return false
  marc.field_length(restored, last.entry) is some(length)
    and length > last.end - last.start + 1
    and not cuts.terminators_around(restored, reading.size).has(marc.record_terminator)
}

// One field may have been edited, and a conversion may change them all alike, or by their accents.
// But when a lost block joins the start of one record to the end of another, each field from there
// on is off by its own amount.
fn looks_spliced(placed: [Placed]) -> Bool {
  var uneven = List<(Placed, Int)>()
  for i in 1..placed.size {
    first = growth(placed[i - 1]) else continue
    second = growth(placed[i]) else continue
    if first != second { uneven.extend([(placed[i - 1], first), (placed[i], second)]) }
  }

  if uneven.is_empty() { return false }
  known = growth_by_character(placed)
  uneven.any(((field, grown)) => not could_be_recoded(field, grown, known))
}

// Returns how much longer the text is than the directory says. It's none unless the directory has
// one opinion, and the text contradicts it.
fn growth(field: Placed) -> Int? {
  if measures.is_vouched_for(field.entry, field.text) { return none }
  opinions = [field.entry.length else 0, field.entry.room else 0].filter(size => size > 0)
  declared = try opinions.first()
  if opinions.all(size => size == declared) { field.text.size + 1 - declared } else { none }
}

// How many bytes a character has gained in a conversion.
type Gain = Int where 0 <= it <= 3

// A lost block spares the fields before it. So those that the directory still describes, in bytes
// or in characters, show how many bytes each of their characters has gained. A later field is no
// evidence, since MARC-8's escapes can make up for its letters by chance.
fn growth_by_character(placed: [Placed]) -> Map<Char, Gain> {
  var known = Map<Char, Gain>()
  for field in placed {
    if not measures.is_vouched_for(field.entry, field.text) { break }
    is_unchanged = measures.fits_exactly(field.entry, field.text)
    for character in outside_ascii(field.text) {
      known[character] = if is_unchanged { 0 } else { character.utf8_size() - 1 }
    }
  }

  known
}

// Says whether a change of character set could have changed the text's size by that much. A
// character that isn't known may have gained or lost as many bytes as it has in UTF-8.
fn could_be_recoded(field: Placed, growth: Int, known: Map<Char, Gain>) -> Bool {
  // Unless the positions confirm the order, it may just as well be another entry's text.
  if field.entry.length != field.entry.room { return false }

  characters = outside_ascii(field.text)
  least = characters.sum(character => known.get(character) else (-character.utf8_size()))
  most = characters.sum(character => known.get(character) else character.utf8_size())
  least <= growth <= most
}

// Text that isn't UTF-8 is taken to have a character in each byte.
fn outside_ascii(text: [u8]) -> List<Char> {
  characters = if text.utf8() is some(decoded) {
    decoded.char_list()
  } else {
    text.map(byte => Char(byte))
  }

  characters.filter(character => character.utf8_size() > 1)
}

// Says whether the fields have just the entries' lengths in bytes, but only in another order. The
// reading may have moved terminators to hide that, so the fields that those mark out count too.
pub fn fits_in_another_order(stretch: [u8], reading: Reading) -> Bool {
  proved require reading.lies_in(stretch)

  declared = reading.fields.map(field => marc.field_length(stretch, field.entry))
  texts = reading.fields.map(field => stretch[field.start..field.end])
  if is_shuffled(declared, texts) { return true }
  if not texts.any(text => text.has(field_terminator)) { return false }

  body = stretch.slice(marc.entry_at(texts.size) + 1, stretch.size) else return false
  is_shuffled(declared, body.split(field_terminator).list().first_items(texts.size))
}

fn is_shuffled(declared: [Number?], texts: [[u8]]) -> Bool {
  lengths = texts.map(text => Unit.bytes.length_of(text))
  known = declared.filter_map(length => length.map(number => Int(number)))
  known.size == declared.size and known != lengths and known.sorted() == lengths.sorted()
}

// Only a few orders of the fields are weighed, so the winner may just be the best of the wrong
// ones. Says whether a clue that it overrules points to another.
fn has_other_order(placed: [Placed]) -> Bool {
  if skips_a_field(placed) { return true }
  if placed.all(field => field.is_in_sequence()) { return false }
  positions_run_backward(placed) or moves_a_terminator(placed) or likely_units(placed).any(unit => {
    position_fits_another(placed, unit) or length_fits_another(placed, unit)
  })
}

// Says whether the directory, at a point where it still agrees with the repair, has another field
// coming next.
fn skips_a_field(placed: [Placed]) -> Bool {
  positions = Set.of(placed.filter_map(field => field.position))
  var expected: Int? = 0
  for field in placed {
    if expected is some(at) and field.position != at and positions.has(at) { return true }

    // An entry's end only counts if a neighbor confirms its position, and the text its length.
    was_expected = field.position == expected
    expected = none
    if field.position is some(at)
        and field.entry.length is some(length)
        and measures.has_its_length(field.entry, field.text)
        and (was_expected or field.entry.room == length) {
      expected = at + length
    }
  }

  false
}

// Says whether two entries that lack their fields' lengths have positions in the opposite order.
fn positions_run_backward(placed: [Placed]) -> Bool {
  // After the first field's, a position of zero is one that was never filled in.
  is_zero_taken = placed.first() is some(first) and first.position == 0
  positions = placed.filter_map(field => {
    is_unfilled = is_zero_taken and field.position == 0
    if is_unfilled or measures.has_its_length(field.entry, field.text) {
      none
    } else {
      field.position
    }
  })

  not positions.is_sorted()
}

// The lengths add up alike in any order, so they can be made to fit a wrong one by taking a
// terminator out, and then putting one in or overruling a length.
fn moves_a_terminator(placed: [Placed]) -> Bool {
  placed.any(field => not field.is_in_sequence() and field.text.has(field_terminator))
    and any i, field in placed {
      is_supplied = i + 1 < placed.size and not field.is_closed()
      not field.is_in_sequence()
        and (is_supplied or not measures.has_its_length(field.entry, field.text))
    }
}

// Returns the unit that the directory seems to count in, or both if it doesn't show.
fn likely_units(placed: [Placed]) -> List<Unit> {
  in_bytes = support_for(placed, :bytes)
  in_characters = support_for(placed, :characters)
  if in_bytes == in_characters { return [:bytes, :characters] }
  if in_bytes > in_characters { [:bytes] } else { [:characters] }
}

// Returns how many entries have the length of some field in that unit, and how many fit their own.
fn support_for(placed: [Placed], unit: Unit) -> (Size, Size) {
  lengths = Set.of(placed.map(field => unit.length_of(field.text)))
  (
    placed.count(field => field.entry.length is some(length) and lengths.has(length)),
    placed.count(field => field.piece().fits(unit)),
  )
}

// Says whether a field begins where its own entry doesn't say, and one that's out of sequence does.
fn position_fits_another(placed: [Placed], unit: Unit) -> Bool {
  var claimed = Set<Int>(), start = 0
  for field in placed {
    if not field.is_in_sequence() and field.position is some(at) and at > 0 { claimed.add(at) }
  }

  for field in placed {
    if start > marc.max_record_size { break }  // No position can say more.
    if field.position != start and claimed.has(start) { return true }
    start += unit.length_of(field.text)
  }

  false
}

// Says whether an entry that's out of sequence doesn't describe its own field, but has the length
// and the form of one that another such entry could spare.
fn length_fits_another(placed: [Placed], unit: Unit) -> Bool {
  var wanted = Set<(Form, Int)>(), spare = Set<(Form, Int)>()
  for field in placed {
    if field.is_in_sequence() { continue }
    entry = field.entry
    length = unit.length_of(field.text)
    is_described = entry.length == length and entry.form.suits(field.text)
    if not is_described and entry.length is some(declared) { wanted.add((entry.form, declared)) }

    // A tag with letters suits any text, so it has less of a hold on its field.
    if is_described and entry.form != :either { continue }
    for form in Form.all {
      if form.suits(field.text) { spare.add((form, length)) }
    }
  }

  wanted.has_any(spare)
}
