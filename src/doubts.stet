// The best repair can still be a bad one. These are the signs that it would put text under the
// wrong tag.

import ./cuts
import ./directory { Entry }
import ./marc
import ./reason { Reason }
import ./search { Candidate }

// Returns why a person should look at the repair, if there's a reason.
pub fn doubt(stretch: [u8], candidate: Candidate) -> Reason? {
  var previous: Int? = none
  for place, field in candidate.reading.fields {
    entry = candidate.entries[place]
    text = stretch[field.start..field.end]
    if not cuts.is_vouched_for(entry, text)
        and not suits_tag(marc.tag(stretch, entry.index), text) {
      return :unlike_tag
    }

    // One field may have been edited, and a conversion may change them all alike. But when a lost
    // block joins the start of one record to the end of another, each field is off by its own
    // amount.
    change = unexplained_change(entry, text)
    if change is not none and previous is not none and change != previous { return :different_text }
    previous = change
  }

  none
}

// A control field has no subfields, and a data field has two indicators and then a subfield. A tag
// with letters is some system's own, and may be either.
fn suits_tag(tag: [u8], text: [u8]) -> Bool {
  if text.is_empty() { return false }
  if tag.starts_with("00") { return not text.has(marc.subfield_delimiter) }
  text.get(2) == marc.subfield_delimiter or tag.any(byte => byte.is_letter())
}

// Returns how much longer the text is than the directory says, if the directory agrees with itself,
// and a change of character set can't account for the difference.
fn unexplained_change(entry: Entry, text: [u8]) -> Int? {
  length = try entry.length
  if length == 0 or entry.room != length or cuts.is_vouched_for(entry, text) { return none }

  // From one set to another, a byte outside ASCII may become three.
  change = text.size + 1 - length
  if change.abs() <= 2 * text.count(byte => byte >= 0x80) { none } else { change }
}
