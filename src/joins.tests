import random
import ./drawing { alphabets, written_in }
import ./loading { mended }
import ./repair { repair }
import ./samples { book, record_of, spliced, stored_in, swapped }

test "the start of one record and the end of another aren't made one" {
  joined = swapped(book(), "Dick ;$bor, The whale.^ 0$aWhaling$vFiction.", "Eyre.^ 0$aGovernesses.")
  expect repair(joined) fails :different_text
}

test "a directory that has only positions still objects to shifted fields" {
  var damaged = swapped(swapped(book(), "0123^", "0123"), "1851", "18^51")
  for entry in 0..5 { damaged = spliced(damaged, 27 + 12 * entry, 4, "0000") }
  expect repair(damaged) fails :different_text
}

test "fields that were edited apart from each other, or all alike, are repaired" {
  sound = record_of(["1001 $aPoe, E.", "24510$aTales.", "650 0$aHorror."])
  expect mended(swapped(swapped(sound, "E.", "Edgar"), "Horror", "Fear"))
    == record_of(["1001 $aPoe, Edgar", "24510$aTales.", "650 0$aFear."])
  expect mended(sound.replace(".", ""))
    == record_of(["1001 $aPoe, E", "24510$aTales", "650 0$aHorror"])
}

test "neighboring fields may both have changed their character set" {
  // In MARC-8 an accent is one byte before its letter, like this `*`. In UTF-8 it's two bytes after
  // it.
  marc_8 = record_of(["1001 $aBront*e", "24510$a*Et*e"])
  expect mended(swapped(swapped(marc_8, "t*e^1", "te\u{308}^1"), "*Et*e", "E\u{301}te\u{301}"))
    == record_of(["1001 $aBronte\u{308}", "24510$aE\u{301}te\u{301}"])
}

test "without positions, accents don't excuse two fields that have each other's lengths" {
  var damaged = stored_in(["650 0$aXX", "651 0$aYYY"], [1, 0])
  for entry in 0..2 { damaged = spliced(damaged, 31 + 12 * entry, 5, "00000") }
  expect repair(damaged.replace("XX", "東京").replace("YYY", "北海道")) fails :different_text
}

test "Chekhov's name and the end of Tolstoy's record aren't made one book" {
  chekhov =
    record_of(["1001 $aЧехов, Антон Павлович", "24510$aЧайка", "260  $aМосква", "650 0$aПьеса"])
  joined = swapped(chekhov, "Чайка^  $aМосква^ 0$aПьеса", "Война и мир^  $aТула^ 0$aЭпопея")
  expect repair(joined) fails :different_text
}

// Returns the leader and the directory of one record, followed by the fields of another.
fn with_stale_directory(described: [Text], stored: [Text], in_characters: Bool) -> List<u8> {
  order = List.filled_by(stored.size, index => index)
  base = 25 + 12 * stored.size
  stored_in(described, order, in_characters)[..base] + record_of(stored)[base..]
}

test "two records that have run together are quarantined in any script" (seed: u8) {
  var rng = random.new(Int(seed))
  for alphabet in alphabets {
    first = written_in(alphabet, [30, 30, 30], edit rng)
    second = written_in(alphabet, [30, 31 + rng.below(9), 29 - rng.below(9)], edit rng)
    for in_characters in [false, true] {
      expect repair(with_stale_directory(first, second, in_characters)) fails :different_text
    }
  }
}

test "a record is still repaired when a conversion has widened any one of its letters" (seed: u8) {
  var rng = random.new(Int(seed))
  for alphabet in alphabets {
    converted = written_in(alphabet, [12, 12, 12], edit rng)
    for letter in alphabet.chars {
      original = converted.map(field => field.replace("{letter}", "?"))
      expect repair(with_stale_directory(original, converted, false)).1.record
        == record_of(converted)
    }
  }
}

test "a later field that kept its size by chance doesn't speak against a conversion" {
  // In MARC-8 a Russian word has a byte for each letter, and six for the escapes around it.
  converted: List<Text> = [
    "1001 $aТолстой", "24510$aВоскресение", "260  $aМосква", "651 0$aТоледо", "651 0$aТайшет",
  ]
  marc_8 = converted.map(field => field[..7] + "?".repeat(field[7..].char_count() + 6))
  expect repair(with_stale_directory(marc_8, converted, false)).1.record == record_of(converted)
}
