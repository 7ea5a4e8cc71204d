import random
import ../salvager { apply_ruling }
import ./drawing { alphabets }
import ./loading { accepted, loaded, ruling_of, verdicts }
import ./repair { repair }
import ./samples {
  Column, blanked, closed_by, merimee, raw, record_of, sharing_terminator, spliced, stored_in,
  swapped, without_codes,
}

const emily: List<Text> = ["1001 $aBrontë, Emily.", "24510$aPoems.", "650 0$aMoors"]

test "an author and a subject that have each other's lengths aren't taken for two hand edits" {
  damaged = blanked(stored_in(emily, [2, 1, 0], in_characters: true), :positions, [0, 1, 2])
  expect repair(damaged) fails :unsure_order
}

test "a control number and a title of one length aren't taken for two misshapen fields" {
  damaged = blanked(stored_in(["001ocm0123", "24510$aOde"], [1, 0]), :positions, [0, 1])
  expect repair(damaged) fails :unsure_order
}

test "one lost position doesn't silence those that say the fields are out of order" {
  fields: List<Text> = ["001a", "003DLC", "1001 $aBrontë, Emily.", "24510$aPoems."]
  damaged = blanked(stored_in(fields, [0, 1, 3, 2], in_characters: true), :positions, [1])
  expect repair(damaged) fails :unsure_order
}

test "fields whose order can't be worked out aren't filed in the directory's" {
  shuffled = stored_in(["001a", "650 0$aSea", "651 0$aZurich"], [0, 2, 1])
  expect repair(swapped(spliced(shuffled, 43, 5, "?????"), "Zurich", "Zürich")) fails :unsure_order
}

test "a title and an author that have each other's lengths are left to a person" {
  plain = "00114nam a2200061 a 4500001000900000100002200009245002100031"
    + "^67026020^10$aTheatre complet.^1 $aMerimee, Prosper.^]"
  damaged = raw(each(merimee, plain))
  expect verdicts(damaged) == [:quarantined(:unsure_order)]
  expect loaded(damaged).is_empty()
  expect loaded(without_codes(damaged)).is_empty()
}

test "fields aren't accepted if the plain reading would put them under each other's tags" {
  expect accepted(raw(merimee.replace("^", "\n\r")), :no_fit) is none
}

test "fields out of order aren't loaded by moving a terminator to make the lengths fit" {
  head = record_of(["001a", "003bc", "005def"])[..61]
  expect verdicts(head + raw("def^a^bc^]")) == [:quarantined(:unsure_order)]
  expect accepted(without_codes(head + raw("def^a^bc^]")), :no_leader) is none
}

test "a ruling can give their tags to fields that have each other's lengths" {
  fields: List<Text> = ["00167026020", "1001 $aMérimée, Prosper.", "24510$aThéâtre complet."]
  expect apply_ruling(raw(merimee), ruling_of("118 61+8 93+23 70+22")).repair.record
    == stored_in(fields, [0, 2, 1])
}

// No two of these have one length, in bytes or in characters, so each text has just one owner.
const distinct_fields: List<Text> = [
  "001ocm0123",
  "008850101s1847    enk",
  "1001 $aBrontë, Emily Jane.",
  "24510$aLes Hauts de Hurlevent : édition abrégée",
  "CAT  $aLondon",
]

fn all_orders(count: Size) -> List<List<Int>> {
  var orders: List<List<Int>> = [[]]
  for index in 0..count {
    orders =
      orders.flat_map(order => List.filled_by(index + 1, at => order[..at] + [index] + order[at..]))
  }

  orders
}

test "while its lengths or its positions are left, no record has text put under another tag" {
  set_time_limit(120s)
  all: List<Int> = [0, 1, 2, 3, 4]
  second: List<Int> = [1]
  (column, entries) =
    each((Column.positions, all), (Column.lengths, all), (Column.positions, second))
  in_characters = each(false, true)
  is_shared = each(false, true)
  var repairs = 0
  for order in all_orders(5) {
    written = blanked(stored_in(distinct_fields, order, in_characters), column, entries)
    record = if is_shared { sharing_terminator(written) } else { written }

    // It may have a hand edit or a stray terminator too.
    for (before, after) in [("Jane", "Jane"), ("Jane", "Janet"), ("s18", "s1^8")] {
      (_, repaired) = repair(swapped(record, before, after)) catch _ { continue }
      fields = distinct_fields.map(field => field.replace(before, after.replace("^", "")))
      expect repaired.record == stored_in(fields, order)
      repairs += 1
    }
  }

  // It takes the last field's length to recognize a shared terminator.
  expect repairs > 0 or (is_shared and column is :lengths)
}

// Returns up to six fields, of which no two have the same number of bytes.
fn of_distinct_lengths(edit rng: random.Rng) -> List<Text> {
  letters = (alphabets[rng.below(alphabets.size)] + "abc").char_list()
  var fields = List<Text>()
  for index in 0..2 + rng.below(5) {
    var field = if rng.below(3) == 0 { "00{index}x" } else { "50{index}  $a" }
    for _ in 0..rng.below(8) { field.push_char(letters[rng.below(letters.size)]) }
    while fields.any(other => other.size == field.size) { field.add(".") }
    fields.push(field)
  }

  fields
}

test "while every length is true in bytes, no text is loaded under another tag" (seed: u16) {
  set_time_limit(120s)
  var rng = random.new(Int(seed))
  for _ in 0..10 {
    fields = of_distinct_lengths(edit rng)
    listed = List.filled_by(fields.size, index => index)
    var order = copy listed
    rng.shuffle(edit order)
    whole = stored_in(fields, order)

    // The positions are added up in the directory's order, or lost, or true.
    base = 25 + 12 * fields.size
    added_up = record_of(fields)[..base] + whole[base..]
    record = [added_up, blanked(whole, :positions, listed), copy whole][rng.below(3)]
    terminator = ["^", "^", "\n", "\r\n", "^\n"][rng.below(5)]
    var damaged = closed_by(record, raw(terminator))

    // With no codes in its leader, only --accept can load it.
    has_codes = rng.below(4) > 0
    if not has_codes { damaged = without_codes(damaged) }
    wanted = if has_codes { whole } else { without_codes(whole) }
    for found in loaded(damaged) { expect found == wanted }
  }
}
