// Says whether a reading has the fields in the wrong order, and so would put text under other tags.

import ./directory { Form }
import ./marc { Number, field_terminator }
import ./measures { Unit }
import ./placing { Placed }
import ./rebuild { Reading }

// Says whether the fields have just the entries' lengths in bytes, but only in another order. The
// reading may have moved terminators to hide that, so the fields that those mark out count too.
pub fn fits_in_another_order(stretch: [u8], reading: Reading) -> Bool {
  proved require reading.lies_in(stretch)

  declared = reading.fields.map(field => marc.field_length(stretch, field.entry))
  texts = reading.fields.map(field => stretch[field.start..field.end])
  if is_shuffled(declared, texts) { return true }
  if not texts.any(text => text.has(field_terminator)) { return false }

  body = stretch.slice(marc.entry_at(texts.size) + 1, stretch.size) else return false
  is_shuffled(declared, body.split(field_terminator).list().first_items(texts.size))
}

fn is_shuffled(declared: [Number?], texts: [[u8]]) -> Bool {
  lengths = texts.map(text => Unit.bytes.length_of(text))
  known = declared.filter_map(length => length.map(number => Int(number)))
  known.size == declared.size and known != lengths and known.sorted() == lengths.sorted()
}

// Only a few orders of the fields are weighed, so the winner may just be the best of the wrong
// ones. Says whether a clue that it overrules points to another.
pub fn has_other_order(placed: [Placed]) -> Bool {
  if skips_a_field(placed) { return true }
  if placed.all(is_in_sequence) { return false }
  positions_run_backward(placed) or moves_a_terminator(placed) or likely_units(placed).any(unit => {
    position_fits_another(placed, unit) or length_fits_another(placed, unit)
  })
}

// Says whether the positions leave the entry just the room that its length or its text needs.
fn is_in_sequence(field: Placed) -> Bool {
  entry = field.entry
  (entry.room is not none and entry.room == entry.length)
    or measures.has_its_room(entry, field.text)
}

// Says whether the directory, at a point where it still agrees with the repair, has another field
// coming next.
fn skips_a_field(placed: [Placed]) -> Bool {
  positions = Set.of(placed.filter_map(field => field.position))
  var expected: Int? = 0
  for field in placed {
    if expected is some(at) and field.position != at and positions.has(at) { return true }

    // An entry's end only counts if a neighbor confirms its position, and the text its length.
    was_expected = field.position == expected
    expected = none
    if field.position is some(at)
        and field.entry.length is some(length)
        and measures.has_its_length(field.entry, field.text)
        and (was_expected or field.entry.room == length) {
      expected = at + length
    }
  }

  false
}

// Says whether two entries that lack their fields' lengths have positions in the opposite order.
fn positions_run_backward(placed: [Placed]) -> Bool {
  // After the first field's, a position of zero is one that was never filled in.
  is_zero_taken = placed.first() is some(first) and first.position == 0
  positions = placed.filter_map(field => {
    is_unfilled = is_zero_taken and field.position == 0
    if is_unfilled or measures.has_its_length(field.entry, field.text) {
      none
    } else {
      field.position
    }
  })

  not positions.is_sorted()
}

// The lengths add up alike in any order, so they can be made to fit a wrong one by taking a
// terminator out, and then putting one in or overruling a length.
fn moves_a_terminator(placed: [Placed]) -> Bool {
  placed.any(field => not is_in_sequence(field) and field.text.has(field_terminator))
    and any i, field in placed {
      is_supplied = i + 1 < placed.size and not field.is_closed()
      not is_in_sequence(field)
        and (is_supplied or not measures.has_its_length(field.entry, field.text))
    }
}

// Returns the unit that the directory seems to count in, or both if it doesn't show.
fn likely_units(placed: [Placed]) -> List<Unit> {
  in_bytes = support_for(placed, :bytes)
  in_characters = support_for(placed, :characters)
  if in_bytes == in_characters { return [:bytes, :characters] }
  if in_bytes > in_characters { [:bytes] } else { [:characters] }
}

// Returns how many entries have the length of some field in that unit, and how many fit their own.
fn support_for(placed: [Placed], unit: Unit) -> (Size, Size) {
  lengths = Set.of(placed.map(field => unit.length_of(field.text)))
  (
    placed.count(field => field.entry.length is some(length) and lengths.has(length)),
    placed.count(field => field.piece().fits(unit)),
  )
}

// Says whether a field begins where its own entry doesn't say, and one that's out of sequence does.
fn position_fits_another(placed: [Placed], unit: Unit) -> Bool {
  var claimed = Set<Int>(), start = 0
  for field in placed {
    if not is_in_sequence(field) and field.position is some(at) and at > 0 { claimed.add(at) }
  }

  for field in placed {
    if start > marc.max_record_size { break }  // No position can say more.
    if field.position != start and claimed.has(start) { return true }
    start += unit.length_of(field.text)
  }

  false
}

// Says whether an entry that's out of sequence doesn't describe its own field, but has the length
// and the form of one that another such entry could spare.
fn length_fits_another(placed: [Placed], unit: Unit) -> Bool {
  var wanted = Set<(Form, Int)>(), spare = Set<(Form, Int)>()
  for field in placed {
    if is_in_sequence(field) { continue }
    entry = field.entry
    length = unit.length_of(field.text)
    is_described = entry.length == length and entry.form.suits(field.text)
    if not is_described and entry.length is some(declared) { wanted.add((entry.form, declared)) }

    // A tag with letters suits any text, so it has less of a hold on its field.
    if is_described and entry.form != :either { continue }
    for form in Form.all {
      if form.suits(field.text) { spare.add((form, length)) }
    }
  }

  wanted.has_any(spare)
}
