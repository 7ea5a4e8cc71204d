import ./loading { mended }
import ./samples { book, book_fields, raw, record_of, spliced, stored_in, swapped }

test "any one digit of a length or a position is put right" {
  digit = each("0", "1", "7", " ", "?")
  for at in List
      .filled_by(84, i => i)
      .filter(at => at < 5 or 12 <= at < 17 or (at >= 24 and at % 12 >= 3)) {
    expect mended(spliced(book(), at, 1, digit)) == book()
  }
}

test "any one terminator that's dropped, doubled or overwritten is put right" {
  damage = each("", "^^", "]", "\n")
  for at, byte in book() {
    if byte == 0x1e { expect mended(spliced(book(), at, 1, damage)) == book() }
  }

  expect mended(spliced(book(), book().size - 1, 1, damage)) == book()
}

test "a stray terminator anywhere in the fields is taken out" {
  stray = each("^", "]")
  for at in 85..book().size { expect mended(spliced(book(), at, 0, stray)) == book() }
}

test "a directory with no numbers is rebuilt from the terminators" {
  var damaged = book()
  filler = each("000000000", "         ")
  for entry in 0..5 { damaged = spliced(damaged, 27 + 12 * entry, 9, filler) }
  expect mended(damaged) == book()
}

test "fields with no terminators are parted by the directory" {
  expect mended(book().filter(byte => not marc.is_terminator(byte))) == book()
  holdings = record_of(List<Text>.filled(300, "852  $aStacks"))
  expect mended(holdings.filter(byte => not marc.is_terminator(byte))) == holdings
}

test "lengths that count characters are made to count bytes" {
  stale = swapped(record_of(["001a", "1001 $aBronte, E.", "24510$aPoems"]), "Bronte", "Brontë")
  converted = record_of(["001a", "1001 $aBrontë, E.", "24510$aPoems"])
  expect mended(stale) == converted
  expect mended(swapped(stale, "Poems^", "Poems")) == converted

  // This field has grown by one byte, so its period stands just where its terminator did.
  expect repair(swapped(stale, "E.^", "E.")) fails :terminator_or_text
}

test "a repair stops at the record's end" {
  (size, _) = repair(spliced(book(), 0, 5, "99999") + raw(each("\r\n", "rest of another^]")))
  expect size == book().size
}

test "when two repairs fit equally well, neither is made" {
  expect repair(swapped(book(), "0123^850", "0123850^")) fails :ambiguous
}

test "a printable byte in a terminator's place isn't overwritten" {
  for at, byte in book() {
    if byte == 0x1e {
      expect repair(spliced(book(), at, 1, "#")) fails :terminator_or_text
    }
  }
}

test "a field without an entry is neither dropped nor joined to another" {
  entry = each(0..5)
  expect repair(spliced(book(), 24 + 12 * entry, 12, "")) fails :no_fit
  expect repair(spliced(book(), 36 + 12 * min(entry, 3), 1, "^")) fails :no_fit
}

test "a spoiled tag isn't guessed at" {
  expect repair(spliced(book(), 48, 1, "?")) fails :unreadable_directory
}

test "a field that has outgrown its digits is reported as too long" {
  expect repair(swapped(book(), "Moby", "ë".repeat(each(5000, 15_000)))) fails :too_long
}

test "with no numbers to go by, terminators that shift the fields aren't trusted" {
  var damaged = swapped(swapped(book(), "0123^", "0123"), "Moby", "Mo^by")
  for entry in 0..5 { damaged = spliced(damaged, 27 + 12 * entry, 9, "000000000") }
  expect repair(damaged) fails :unlike_tag
}

test "fields that are stored out of order keep their tags" {
  shuffled = stored_in(book_fields, each([0, 2, 3, 4, 1], [4, 3, 2, 1, 0], [0, 1, 3, 2, 4]))
  digit = each("0", "1", "7", "?")
  for at in 24..84 {
    if at % 12 >= 3 { expect mended(spliced(shuffled, at, 1, digit)) == shuffled }
  }

  expect mended(swapped(shuffled, "nyu^", "nyu")) == shuffled
}

test "two lengths that may have been exchanged, or their two fields, are a tie" {
  expect repair(
    raw("00068nam a2200049 a 45006500010     6510008     ^ 0$aSea^ 0$aJapan^]")
  ) fails :ambiguous
}

test "two fields of one length tie when nothing says which is stored first" {
  var damaged = stored_in(["001a", "003abc", "650 0$aSea", "651 0$aUSA"], [2, 3, 0, 1])
  for entry in 0..4 { damaged = spliced(damaged, 31 + 12 * entry, 5, "     ") }
  expect repair(damaged) fails :ambiguous
}

test "a stray terminator isn't taken for the record's end while its last field goes on" {
  stale =
    swapped(record_of(["001a", "24510$aetudes"]), "etudes", each("étude^s", "étude]s", "ét^]udes"))
  expect repair(stale) fails :no_fit
}

test "a length in characters can show where a terminator was dropped" {
  stale = record_of(["24510$aXX", "500  $aYY"]).replace("XX", "東京").replace("YY", "京都")
  expect mended(swapped(stale, "^  $a", "  $a")) == record_of(["24510$a東京", "500  $a京都"])
}

test "a misshapen field is believed only if a terminator comes before it" {
  odd = record_of(["001a", "500A note."])
  expect mended(spliced(odd, 0, 5, "00000")) == odd
  expect repair(swapped(odd, "^A", "A")) fails :no_fit
}

test "a record that could be cut in countless ways is given up on" {
  uniform = record_of(List<Text>.filled(300, "009aaa"))
  expect repair(uniform.filter(byte => not marc.is_terminator(byte))) fails :too_tangled
}

test "a terminator in the leader isn't carried into a repair" {
  expect repair(spliced(book(), each(4, 8), 1, each("^", "]"))) fails :unreadable_directory
}
