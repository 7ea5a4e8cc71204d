// The best repair can still be a bad one. These are the signs that it would put text under the
// wrong tag, or pass off part of a record as the whole.

import ./joins
import ./last_field
import ./marc { field_terminator }
import ./measures
import ./placing { Placed }
import ./reason { Reason }
import ./rebuild { Field }
import ./search { Candidate }
import ./stand_ins
import ./wrong_order

// Returns why a person should look at the repair, if there's a reason. With `is_shared`, the last
// field's terminator was only added for the weighing.
pub fn doubt(stretch: [u8], candidate: Candidate, is_shared: Bool) -> Reason? {
  proved require candidate.reads(stretch)

  reading = candidate.reading
  placed = placing.placed_by(candidate, stretch)

  // This goes first, since fields in the wrong places raise other doubts that `accept` overrules.
  if wrong_order.fits_in_another_order(stretch, reading) { return :unsure_order }

  if last_field.is_cut_and_closed(stretch, candidate, is_shared) { return :cut_short }
  if placed.any(is_unlike_tag) { return :unlike_tag }
  if last_field.doubt_if_unclosed(placed, stretch[reading.size..]) is some(reason) { return reason }
  if joins.looks_spliced(placed) { return :different_text }
  if wrong_order.has_other_order(placed) { return :unsure_order }

  if may_misread_stand_ins(stretch, reading.fields, placed) { :terminator_or_text } else { none }
}

// Catalogs do have misshapen fields, but it takes an exact number to believe in one.
fn is_unlike_tag(field: Placed) -> Bool {
  not measures.fits_exactly(field.entry, field.text) and not field.entry.form.suits(field.text)
}

// Where a record has too many stand-ins for its field terminators, or too few, only the lengths
// tell them from text. A field that has shrunk can still reach its length, by taking in its
// stand-in.
fn may_misread_stand_ins(stretch: [u8], fields: [Field], placed: [Placed]) -> Bool {
  require fields.size == placed.size

  stand_in = stretch.get(marc.entry_at(fields.size)) else return false
  last = fields.last() else return false
  if not stand_ins.can_stand_in(stand_in)
      or stretch.first_items(last.end + 1).has(field_terminator) {
    return false
  }

  any i, field in placed {
    is_closed = field.next_byte == stand_in and fields.get(i + 1)?.start != fields[i].end
    not measures.has_its_length(field.entry, field.text)
      or (field.text.has(stand_in) and not is_closed)
  }
}
