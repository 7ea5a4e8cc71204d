// The best repair can still be a bad one. These are the signs that it would put text under the
// wrong tag.

import ./cuts
import ./directory { Entry }
import ./marc
import ./reason { Reason }
import ./search { Candidate }

// Returns why a person should look at the repair, if there's a reason.
pub fn doubt(stretch: [u8], candidate: Candidate) -> Reason? {
  proved require candidate.reads(stretch)

  fields = candidate.reading.fields
  placed = List.filled_by(fields.size, i => Placed {
    entry: candidate.layout.entries[i],
    text: stretch[fields[i].start..fields[i].end],
  })

  if placed.any(is_unlike_tag) { return :unlike_tag }
  for i in 1..placed.size {
    if look_spliced(placed[i - 1], placed[i]) { return :different_text }
  }

  if skips_a_field(stretch, placed) { :unsure_order } else { none }
}

// An entry, and the text that the repair gives it.
data Placed { entry: Entry, text: [u8] }

// Catalogs do have misshapen fields, but it takes an exact number to believe in one.
fn is_unlike_tag(field: Placed) -> Bool {
  not cuts.fits_exactly(field.entry, field.text) and not field.entry.form.suits(field.text)
}

// One field may have been edited, and a conversion may change them all alike, or by their accents.
// But when a lost block joins the start of one record to the end of another, each field from there
// on is off by its own amount.
fn look_spliced(first: Placed, second: Placed) -> Bool {
  first_growth = growth(first) else return false
  second_growth = growth(second) else return false
  first_growth != second_growth
    and not (could_be_recoded(first, first_growth) and could_be_recoded(second, second_growth))
}

// Returns how much longer the text is than the directory says. It's none unless the directory has
// one opinion, and the text contradicts it.
fn growth(field: Placed) -> Int? {
  if cuts.is_vouched_for(field.entry, field.text) { return none }
  opinions = [field.entry.length else 0, field.entry.room else 0].filter(size => size > 0)
  declared = try opinions.first()
  if opinions.all(size => size == declared) { field.text.size + 1 - declared } else { none }
}

// Says whether a change of character set could have changed the text's size by that much. A byte
// of a one-byte set may have been three in UTF-8.
fn could_be_recoded(field: Placed, growth: Int) -> Bool {
  // Unless the positions confirm the order, it may just as well be another entry's text.
  if field.entry.length != field.entry.room { return false }

  text = field.text
  outside_ascii = text.count(byte => byte >= 0x80)
  most = if text.utf8() is none { 2 * outside_ascii } else { outside_ascii }
  -most <= growth <= most
}

// Says whether the directory, at a point where it still agrees with the repair, has another field
// coming next. Then the fields are in an order that wasn't among those tried.
fn skips_a_field(stretch: [u8], placed: [Placed]) -> Bool {
  positions = Set.of(placed.filter_map(field => marc.field_position(stretch, field.entry.index)))
  var expected: Int? = 0
  for field in placed {
    position = marc.field_position(stretch, field.entry.index)
    if expected is some(at) and position != at and positions.has(at) { return true }

    // An entry's end only counts if a neighbor confirms its position, and the text its length.
    was_expected = position == expected
    expected = none
    if position is some(at)
        and field.entry.length is some(length)
        and cuts.has_its_length(field.entry, field.text)
        and (was_expected or field.entry.room == length) {
      expected = at + length
    }
  }

  false
}
