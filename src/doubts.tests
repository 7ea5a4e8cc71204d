import random
import ./drawing { alphabets, written_in }
import ./loading { loaded }
import ./reason { Reason }
import ./repair { repair }
import ./samples {
  Column, blanked, closed_by, raw, record_of, sharing_terminator, spliced, stored_in, swapped,
  without_codes,
}

const emily: List<Text> = ["1001 $aBrontë, Emily.", "24510$aPoems.", "650 0$aMoors"]

test "an author and a subject that have each other's lengths aren't taken for two hand edits" {
  damaged = blanked(stored_in(emily, [2, 1, 0], in_characters: true), :positions, [0, 1, 2])
  expect repair(damaged) fails :unsure_order
}

test "a control number and a title of one length aren't taken for two misshapen fields" {
  damaged = blanked(stored_in(["001ocm0123", "24510$aOde"], [1, 0]), :positions, [0, 1])
  expect repair(damaged) fails :unsure_order
}

test "one lost position doesn't silence those that say the fields are out of order" {
  fields: List<Text> = ["001a", "003DLC", "1001 $aBrontë, Emily.", "24510$aPoems."]
  damaged = blanked(stored_in(fields, [0, 1, 3, 2], in_characters: true), :positions, [1])
  expect repair(damaged) fails :unsure_order
}

// No two of these have one length, in bytes or in characters, so each text has just one owner.
const distinct_fields: List<Text> = [
  "001ocm0123",
  "008850101s1847    enk",
  "1001 $aBrontë, Emily Jane.",
  "24510$aLes Hauts de Hurlevent : édition abrégée",
  "CAT  $aLondon",
]

fn all_orders(count: Size) -> List<List<Int>> {
  var orders: List<List<Int>> = [[]]
  for index in 0..count {
    orders =
      orders.flat_map(order => List.filled_by(index + 1, at => order[..at] + [index] + order[at..]))
  }

  orders
}

test "while its lengths or its positions are left, no record has text put under another tag" {
  set_time_limit(120s)
  all: List<Int> = [0, 1, 2, 3, 4]
  second: List<Int> = [1]
  (column, entries) =
    each((Column.positions, all), (Column.lengths, all), (Column.positions, second))
  in_characters = each(false, true)
  is_shared = each(false, true)
  var repairs = 0
  for order in all_orders(5) {
    written = blanked(stored_in(distinct_fields, order, in_characters), column, entries)
    record = if is_shared { sharing_terminator(written) } else { written }

    // It may have a hand edit or a stray terminator too.
    for (before, after) in [("Jane", "Jane"), ("Jane", "Janet"), ("s18", "s1^8")] {
      (_, repaired) = repair(swapped(record, before, after)) catch _ { continue }
      fields = distinct_fields.map(field => field.replace(before, after.replace("^", "")))
      expect repaired.record == stored_in(fields, order)
      repairs += 1
    }
  }

  // It takes the last field's length to recognize a shared terminator.
  expect repairs > 0 or (is_shared and column is :lengths)
}

test "a record that shares its last terminator isn't closed a byte before its text ends" {
  shared = sharing_terminator(record_of(["001a", "260  $c1851"]))
  expect repair(shared[..shared.size - 2]) fails :cut_short
}

test "a length that counts characters isn't read as bytes to close a record that was cut short" {
  record = stored_in(["1001 $aBrontë", "260  $aOrléans,$c1851"], [0, 1], in_characters: true)
  expect repair(record[..record.size - 3]) fails :cut_short
}

test "a record isn't closed in the middle of a character" {
  record = stored_in(["001a", "260  $aТверь"], [0, 1], in_characters: true)
  expect repair(record[..record.size - 7]) fails :cut_short
}

test "the blanks that end a last field aren't dropped as padding by shifting the field" {
  record = record_of(["24510$aOde", "008850101 eng "])
  expect repair(closed_by(record[..record.size - 2], "\n")) fails :terminator_or_text
}

// The first field shows whether the record counts bytes or characters.
fn ending_with(field: Str, in_characters: Bool) -> List<u8> {
  stored_in(["1001 $aЧехов, Антон", "24510$aLa Cerisaie, comédie", field], [0, 1, 2], in_characters)
}

const last_fields: List<Str> = [
  "260  $c1851",
  "260  $aOrléans, 1851",
  "651 0$aМосква",
  "CAT東京 𝄞 1922",
  "003DLC",
  "008eng  ",
]

test "no record is repaired once its text is cut, whatever it counts and however it ended" {
  set_time_limit(120s)
  whole = ending_with(each(last_fields), each(false, true))
  for record in [whole, sharing_terminator(whole)] {
    for size in 36..whole.size - 2 {
      for padding in ["", "\r\n", "    "] {
        expect repair(record[..size] + raw(padding)) fails Reason
      }
    }
  }
}

test "a record that has all its text is restored without its last two terminators" {
  field = each(last_fields.filter(field => not field.ends_with(" ")))
  whole = ending_with(field, each(false, true))
  expect repair(whole[..whole.size - 2]).1.record == ending_with(field, false)
}

test "no stray record terminator cuts off the end of a last field" {
  field = each(last_fields)
  whole = ending_with(field, each(false, true))
  shared = sharing_terminator(each(whole, blanked(whole, :positions, [0, 1, 2])))
  for at in shared.size - field.size + 2..shared.size - 1 {
    (_, repaired) = repair(spliced(shared, at, 0, "]")) catch _ { continue }
    expect repaired.record == ending_with(field, false)
  }
}

test "Chekhov's name and the end of Tolstoy's record aren't made one book" {
  chekhov =
    record_of(["1001 $aЧехов, Антон Павлович", "24510$aЧайка", "260  $aМосква", "650 0$aПьеса"])
  joined = swapped(chekhov, "Чайка^  $aМосква^ 0$aПьеса", "Война и мир^  $aТула^ 0$aЭпопея")
  expect repair(joined) fails :different_text
}

// Returns the leader and the directory of one record, followed by the fields of another.
fn with_stale_directory(described: [Text], stored: [Text], in_characters: Bool) -> List<u8> {
  order = List.filled_by(stored.size, index => index)
  base = 25 + 12 * stored.size
  stored_in(described, order, in_characters)[..base] + record_of(stored)[base..]
}

test "two records that have run together are quarantined in any script" (seed: u8) {
  var rng = random.new(Int(seed))
  for alphabet in alphabets {
    first = written_in(alphabet, [30, 30, 30], edit rng)
    second = written_in(alphabet, [30, 31 + rng.below(9), 29 - rng.below(9)], edit rng)
    for in_characters in [false, true] {
      expect repair(with_stale_directory(first, second, in_characters)) fails :different_text
    }
  }
}

test "a record is still repaired when a conversion has widened any one of its letters" (seed: u8) {
  var rng = random.new(Int(seed))
  for alphabet in alphabets {
    converted = written_in(alphabet, [12, 12, 12], edit rng)
    for letter in alphabet.chars {
      original = converted.map(field => field.replace("{letter}", "?"))
      expect repair(with_stale_directory(original, converted, false)).1.record
        == record_of(converted)
    }
  }
}

test "a later field that kept its size by chance doesn't speak against a conversion" {
  // In MARC-8 a Russian word has a byte for each letter, and six for the escapes around it.
  converted: List<Text> = [
    "1001 $aТолстой", "24510$aВоскресение", "260  $aМосква", "651 0$aТоледо", "651 0$aТайшет",
  ]
  marc_8 = converted.map(field => field[..7] + "?".repeat(field[7..].char_count() + 6))
  expect repair(with_stale_directory(marc_8, converted, false)).1.record == record_of(converted)
}

test "a record that counts characters is never repaired once it's cut and then closed" (seed: u8) {
  set_time_limit(120s)
  var rng = random.new(Int(seed))
  alphabet = alphabets[1 + rng.below(alphabets.size - 1)]
  fields = written_in(alphabet, [rng.below(12), 1 + rng.below(12)], edit rng)
  order = if rng.below(2) == 0 { [0, 1, 2] } else { [0, 2, 1] }
  written = stored_in(fields, order, in_characters: true)
  whole = if rng.below(3) == 0 { blanked(written, :lengths, [0, 1, 2]) } else { written }

  // The first field has to be there, to show what the numbers count.
  for record in [whole, sharing_terminator(written)] {
    for size in whole.find_all_bytes(raw("^"))[1]..whole.size - 2 {
      expect repair(record[..size] + raw("]")) fails Reason
    }
  }
}

// Returns up to six fields, of which no two have the same number of bytes.
fn of_distinct_lengths(edit rng: random.Rng) -> List<Text> {
  letters = (alphabets[rng.below(alphabets.size)] + "abc").char_list()
  var fields = List<Text>()
  for index in 0..2 + rng.below(5) {
    var field = if rng.below(3) == 0 { "00{index}x" } else { "50{index}  $a" }
    for _ in 0..rng.below(8) { field.push_char(letters[rng.below(letters.size)]) }
    while fields.any(other => other.size == field.size) { field.add(".") }
    fields.push(field)
  }

  fields
}

test "while every length is true in bytes, no text is loaded under another tag" (seed: u16) {
  set_time_limit(120s)
  var rng = random.new(Int(seed))
  for _ in 0..10 {
    fields = of_distinct_lengths(edit rng)
    listed = List.filled_by(fields.size, index => index)
    var order = copy listed
    rng.shuffle(edit order)
    whole = stored_in(fields, order)

    // The positions are added up in the directory's order, or lost, or true.
    base = 25 + 12 * fields.size
    added_up = record_of(fields)[..base] + whole[base..]
    record = [added_up, blanked(whole, :positions, listed), copy whole][rng.below(3)]
    terminator = ["^", "^", "\n", "\r\n", "^\n"][rng.below(5)]
    var damaged = closed_by(record, raw(terminator))

    // With no codes in its leader, only --accept can load it.
    has_codes = rng.below(4) > 0
    if not has_codes { damaged = without_codes(damaged) }
    wanted = if has_codes { whole } else { without_codes(whole) }
    for found in loaded(damaged) { expect found == wanted }
  }
}
