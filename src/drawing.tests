// Draws records, and damage to them, for the tests. It uses none of the library's code.

import random
import ./samples { spliced, stored_in }

pub fn one_of<T: Copy>(choices: [T], edit rng: random.Rng) -> T { choices[rng.below(choices.size)] }

// Returns a record of up to five short fields in any order, counted in bytes or characters.
pub fn drawn_record(edit rng: random.Rng) -> List<u8> {
  var fields = List<Text>(), order = List<Int>()
  for index in 0..=rng.below(5) {
    var field: Text = one_of(["001", "005", "CAT", "24510$a", "650 0$a"], edit rng)
    for _ in 0..rng.below(7) { field.add(one_of(["a", "7", ".", " ", "é"], edit rng)) }
    fields.push(field)
    order.push(index)
  }

  if rng.below(3) == 0 { rng.shuffle(edit order) }
  stored_in(fields, order, in_characters: rng.below(3) == 0)
}

pub fn directory_end(record: [u8]) -> Int { record.find_or_end(0x1e) }

// Returns the place of a byte between the directory's terminator and the record's.
pub fn place_in_fields(record: [u8], edit rng: random.Rng) -> Int {
  base = directory_end(record) + 1
  base + rng.below(record.size - 1 - base)
}

// Changes the size of some fields, and leaves the numbers and the terminators as they were.
pub fn edited(record: [u8], edit rng: random.Rng) -> List<u8> {
  var bytes = copy record
  for _ in 0..rng.below(4) {
    at = place_in_fields(bytes, edit rng)
    is_cut = bytes[at] != 0x1e and rng.below(2) == 0
    bytes = if is_cut { spliced(bytes, at, 1, "") } else { spliced(bytes, at, 0, "x") }
  }

  bytes
}

// Spoils a number, or adds a stray record terminator.
pub fn spoiled(record: [u8], edit rng: random.Rng) -> List<u8> {
  entry = 24 + 12 * rng.below(directory_end(record) / 12 - 2)
  if rng.below(6) == 0 {
    return spliced(record, place_in_fields(record, edit rng), 0, "]")
  }

  (at, width) = one_of([(0, 5), (12, 5), (entry + 3, 4), (entry + 7, 5)], edit rng)
  number = one_of([rng.below(99).zero_pad(width), " ".repeat(width), "?".repeat(width)], edit rng)
  spliced(record, at, width, number)
}

// What may come between a record and the next one.
pub const followers: List<Str> = [
  "",
  "\n",
  "\r\n",
  "\u{0}\u{0}\u{0}",
  "^",
  "TAPE 7\n",
  "rest of^another^]",
]

// Returns a field that shows whether its record counts bytes or characters, and then up to three
// that have from `fewest` to three more of the words.
pub fn author_and_notes(words: [Str], fewest: Size, edit rng: random.Rng) -> List<Text> {
  var fields: List<Text> = ["1001 $aЧехов"]
  for _ in 0..=rng.below(3) {
    var field: Text = one_of(["005x", "500  $a"], edit rng)
    for _ in 0..fewest + rng.below(4) { field.add(one_of(words, edit rng)) }
    fields.push(field)
  }

  fields
}

pub const alphabets: List<Str> = ["aeiou", "éèàçô", "авеикмно", "αβγδε", "東京都北海道"]

// Returns a field that has the whole alphabet, and then a field for each count of letters.
pub fn written_in(alphabet: Str, counts: [Int], edit rng: random.Rng) -> List<Text> {
  letters = alphabet.char_list()
  var fields: List<Text> = ["1001 $a{alphabet}"]
  for count in counts {
    var field = "500  $a"
    for _ in 0..count { field.push_char(letters[rng.below(letters.size)]) }
    fields.push(field)
  }

  fields
}
