// Says whether a repair would make one record of two that ran together.

import ./measures
import ./placing { Placed }

// One field may have been edited, and a conversion may change them all alike, or by their accents.
// But when a lost block joins the start of one record to the end of another, each field from there
// on is off by its own amount.
pub fn looks_spliced(placed: [Placed]) -> Bool {
  var uneven = List<(Placed, Int)>()
  for i in 1..placed.size {
    first = growth(placed[i - 1]) else continue
    second = growth(placed[i]) else continue
    if first != second { uneven.extend([(placed[i - 1], first), (placed[i], second)]) }
  }

  if uneven.is_empty() { return false }
  known = growth_by_character(placed)
  uneven.any(((field, grown)) => not could_be_recoded(field, grown, known))
}

// Returns how much longer the text is than the directory says. It's none unless the directory has
// one opinion, and the text contradicts it.
fn growth(field: Placed) -> Int? {
  if measures.is_vouched_for(field.entry, field.text) { return none }
  opinions = [field.entry.length else 0, field.entry.room else 0].filter(size => size > 0)
  declared = try opinions.first()
  if opinions.all(size => size == declared) { field.text.size + 1 - declared } else { none }
}

// How many bytes a character has gained in a conversion.
type Gain = Int where 0 <= it <= 3

// A lost block spares the fields before it. So those that the directory still describes, in bytes
// or in characters, show how many bytes each of their characters has gained. A later field is no
// evidence, since MARC-8's escapes can make up for its letters by chance.
fn growth_by_character(placed: [Placed]) -> Map<Char, Gain> {
  var known = Map<Char, Gain>()
  for field in placed {
    if not measures.is_vouched_for(field.entry, field.text) { break }
    is_unchanged = measures.fits_exactly(field.entry, field.text)
    for character in outside_ascii(field.text) {
      known[character] = if is_unchanged { 0 } else { character.utf8_size() - 1 }
    }
  }

  known
}

// Says whether a change of character set could have changed the text's size by that much. A
// character that isn't known may have gained or lost as many bytes as it has in UTF-8.
fn could_be_recoded(field: Placed, growth: Int, known: Map<Char, Gain>) -> Bool {
  // Unless the positions confirm the order, it may just as well be another entry's text.
  if field.entry.length != field.entry.room { return false }

  characters = outside_ascii(field.text)
  least = characters.sum(character => known.get(character) else (-character.utf8_size()))
  most = characters.sum(character => known.get(character) else character.utf8_size())
  least <= growth <= most
}

// Text that isn't UTF-8 is taken to have a character in each byte.
fn outside_ascii(text: [u8]) -> List<Char> {
  characters = if text.utf8() is some(decoded) {
    decoded.char_list()
  } else {
    text.map(byte => Char(byte))
  }

  characters.filter(character => character.utf8_size() > 1)
}
