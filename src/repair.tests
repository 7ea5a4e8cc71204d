import ./samples { book, raw, record_of, sharing_terminator, spliced, swapped }

fn mended(stretch: [u8]) -> List<u8> { repair(stretch).1.record }

test "any one digit of a length or a position is put right" {
  digit = each("0", "1", "7", " ", "?")
  for at in List
      .filled_by(84, i => i)
      .filter(at => at < 5 or 12 <= at < 17 or (at >= 24 and at % 12 >= 3)) {
    expect mended(spliced(book(), at, 1, digit)) == book()
  }
}

test "any one terminator that's dropped, doubled or overwritten is put right" {
  damage = each("", "^^", "]", "\n")
  for at, byte in book() {
    if byte == 0x1e { expect mended(spliced(book(), at, 1, damage)) == book() }
  }

  expect mended(spliced(book(), book().size - 1, 1, damage)) == book()
}

test "a stray terminator anywhere in the fields is taken out" {
  stray = each("^", "]")
  for at in 85..book().size { expect mended(spliced(book(), at, 0, stray)) == book() }
}

test "a directory with no numbers is rebuilt from the terminators" {
  var damaged = book()
  filler = each("000000000", "         ")
  for entry in 0..5 { damaged = spliced(damaged, 27 + 12 * entry, 9, filler) }
  expect mended(damaged) == book()
}

test "fields with no terminators are parted by the directory" {
  expect mended(book().filter(byte => not marc.is_terminator(byte))) == book()
  holdings = record_of(List<Text>.filled(300, "852  $aStacks"))
  expect mended(holdings.filter(byte => not marc.is_terminator(byte))) == holdings
}

test "lengths that count characters are made to count bytes" {
  stale = swapped(record_of(["001a", "1001 $aBronte, E.", "24510$aPoems"]), "Bronte", "Brontë")
  converted = record_of(["001a", "1001 $aBrontë, E.", "24510$aPoems"])
  expect mended(stale) == converted
  expect mended(swapped(stale, "Poems^", "Poems")) == converted

  // This field has grown by one byte, so its period stands just where its terminator did.
  expect repair(swapped(stale, "E.^", "E.")) fails :terminator_or_text
}

test "a repair stops at the record's end" {
  (size, _) = repair(spliced(book(), 0, 5, "99999") + raw(each("\r\n", "rest of another^]")))
  expect size == book().size
}

test "when two repairs fit equally well, neither is made" {
  expect repair(swapped(book(), "0123^850", "0123850^")) fails :ambiguous
}

test "a printable byte in a terminator's place isn't overwritten" {
  for at, byte in book() {
    if byte == 0x1e {
      expect repair(spliced(book(), at, 1, "#")) fails :terminator_or_text
    }
  }
}

test "a record that has lost the end of its text isn't passed off as whole" {
  for size in 36..book().size - 2 {
    expect repair(book()[..size]) fails :cut_short
    expect repair(book()[..size] + raw("]")) fails Reason
    expect repair(book()[..size] + List.filled(300, u8(0))) fails Reason
  }
}

test "a field without an entry is neither dropped nor joined to another" {
  entry = each(0..5)
  expect repair(spliced(book(), 24 + 12 * entry, 12, "")) fails :no_fit
  expect repair(spliced(book(), 36 + 12 * min(entry, 3), 1, "^")) fails :no_fit
}

test "a spoiled tag isn't guessed at" {
  expect repair(spliced(book(), 48, 1, "?")) fails :unreadable_directory
}

test "a field that has outgrown its digits is reported as too long" {
  expect repair(swapped(book(), "Moby", "ë".repeat(each(5000, 15_000)))) fails :too_long
}

test "with no numbers to go by, terminators that shift the fields aren't trusted" {
  var damaged = swapped(swapped(book(), "0123^", "0123"), "Moby", "Mo^by")
  for entry in 0..5 { damaged = spliced(damaged, 27 + 12 * entry, 9, "000000000") }
  expect repair(damaged) fails :unlike_tag
}

test "the start of one record and the end of another aren't made one" {
  joined = swapped(book(), "Dick ;$bor, The whale.^ 0$aWhaling$vFiction.", "Eyre.^ 0$aGovernesses.")
  expect repair(joined) fails :different_text
}

test "fields that were edited apart from each other, or all alike, are repaired" {
  sound = record_of(["1001 $aPoe, E.", "24510$aTales.", "650 0$aHorror."])
  expect mended(swapped(swapped(sound, "E.", "Edgar"), "Horror", "Fear"))
    == record_of(["1001 $aPoe, Edgar", "24510$aTales.", "650 0$aFear."])
  expect mended(sound.replace(".", ""))
    == record_of(["1001 $aPoe, E", "24510$aTales", "650 0$aHorror"])
}

test "neighboring fields may both have changed their character set" {
  // In MARC-8 an accent is one byte before its letter, like this `*`. In UTF-8 it's two bytes after
  // it.
  marc_8 = record_of(["1001 $aBront*e", "24510$a*Et*e"])
  expect mended(swapped(swapped(marc_8, "t*e^1", "te\u{308}^1"), "*Et*e", "E\u{301}te\u{301}"))
    == record_of(["1001 $aBronte\u{308}", "24510$aE\u{301}te\u{301}"])
}

test "fields that are stored out of order keep their tags" {
  shuffled =
    samples.stored_in(samples.book_fields, each([0, 2, 3, 4, 1], [4, 3, 2, 1, 0], [0, 1, 3, 2, 4]))
  digit = each("0", "1", "7", "?")
  for at in 24..84 {
    if at % 12 >= 3 { expect mended(spliced(shuffled, at, 1, digit)) == shuffled }
  }

  expect mended(swapped(shuffled, "nyu^", "nyu")) == shuffled
}

test "two lengths that may have been exchanged, or their two fields, are a tie" {
  expect repair(
    raw("00068nam a2200049 a 45006500010     6510008     ^ 0$aSea^ 0$aJapan^]")
  ) fails :ambiguous
}

test "two fields of one length tie when nothing says which is stored first" {
  var damaged = samples.stored_in(["001a", "003abc", "650 0$aSea", "651 0$aUSA"], [2, 3, 0, 1])
  for entry in 0..4 { damaged = spliced(damaged, 31 + 12 * entry, 5, "     ") }
  expect repair(damaged) fails :ambiguous
}

test "a stray terminator isn't taken for the record's end while its last field goes on" {
  stale =
    swapped(record_of(["001a", "24510$aetudes"]), "etudes", each("étude^s", "étude]s", "ét^]udes"))
  expect repair(stale) fails :no_fit
}

test "a directory that has only positions still objects to shifted fields" {
  var damaged = swapped(swapped(book(), "0123^", "0123"), "1851", "18^51")
  for entry in 0..5 { damaged = spliced(damaged, 27 + 12 * entry, 4, "0000") }
  expect repair(damaged) fails :different_text
}

test "fields whose order can't be worked out aren't filed in the directory's" {
  shuffled = samples.stored_in(["001a", "650 0$aSea", "651 0$aZurich"], [0, 2, 1])
  expect repair(swapped(spliced(shuffled, 43, 5, "?????"), "Zurich", "Zürich")) fails :unsure_order
}

test "a length in characters can show where a terminator was dropped" {
  stale = record_of(["24510$aXX", "500  $aYY"]).replace("XX", "東京").replace("YY", "京都")
  expect mended(swapped(stale, "^  $a", "  $a")) == record_of(["24510$a東京", "500  $a京都"])
}

test "a misshapen field is believed only if a terminator comes before it" {
  odd = record_of(["001a", "500A note."])
  expect mended(spliced(odd, 0, 5, "00000")) == odd
  expect repair(swapped(odd, "^A", "A")) fails :no_fit
}

test "a record that could be cut in countless ways is given up on" {
  uniform = record_of(List<Text>.filled(300, "009aaa"))
  expect repair(uniform.filter(byte => not marc.is_terminator(byte))) fails :too_tangled
}

test "without positions, accents don't excuse two fields that have each other's lengths" {
  var damaged = samples.stored_in(["650 0$aXX", "651 0$aYYY"], [1, 0])
  for entry in 0..2 { damaged = spliced(damaged, 31 + 12 * entry, 5, "00000") }
  expect repair(damaged.replace("XX", "東京").replace("YYY", "北海道")) fails :different_text
}

test "a terminator in the leader isn't carried into a repair" {
  expect repair(spliced(book(), each(4, 8), 1, each("^", "]"))) fails :unreadable_directory
}

// Characters of each size in UTF-8, and control characters that could pass for a spoiled
// terminator.
table Letter  | text: Str {
  plain       | "a"
  period      | "."
  blank       | " "
  tab         | "\t"
  line_feed   | "\n"
  null        | "\u{0}"
  two_bytes   | "é"
  three_bytes | "東"
  four_bytes  | "𝄞"
}

// The fields are stored in the order of their places.
data DrawnField { is_control: Bool, letters: List<Letter>, place: u8 }

type DrawnFields = List<DrawnField> where 1 <= it.size <= 6

fn record_from(drawn: DrawnFields, ending: Str, in_characters: Bool = false) -> List<u8> {
  order = List.filled_by(drawn.size, index => index).sorted_by(index => drawn[index].place)
  var fields = drawn.map(field => {
    opening = if field.is_control { "001" } else { "24510$a" }
    opening + field.letters.first_items(8).map(letter => letter.text).join("")
  })

  fields[order[order.size - 1]].add(ending)
  samples.stored_in(fields, order, in_characters)
}

test "a whole record that shares its last terminator is always put right" (drawn: DrawnFields) {
  set_time_limit(120s)
  for letter in Letter.all {
    sound = record_from(drawn, letter.text)
    for in_characters in [false, true] {
      damaged = sharing_terminator(record_from(drawn, letter.text, in_characters))
      for after in ["", "\r\n", "junk", "rest of^another^]"] {
        (size, repaired) = repair(damaged + raw(after))
        expect (size, repaired.record) == (damaged.size, sound)
      }
    }
  }
}

test "a shared terminator closes an empty last field too" {
  fields: List<Text> = ["001{each("id", "idé", "東京")}", "500"]
  damaged = sharing_terminator(samples.stored_in(fields, [0, 1], each(false, true)))
  expect mended(damaged + raw(each("", "\r\n"))) == record_of(fields)
}

type Outcome = repaired(List<u8>) | quarantined(Reason)

fn outcome(stretch: [u8]) -> Outcome {
  :repaired(mended(stretch) catch reason { return :quarantined(reason) })
}

test "sharing the last terminator makes no tie and settles none, whatever comes before that field" (
  drawn: DrawnFields,
  changes: List<(u8, u8)>,
) {
  // The last field is listed and stored last. Its entry and its terminators are spared.
  fields = drawn + [DrawnField { is_control: true, letters: [], place: 255 }]
  var damaged = record_from(fields.last_items(6), "id")
  count = min(fields.size, 6)
  for (place, kind) in changes.first_items(3) {
    entry = 24 + 12 * (Int(place) % (count - 1))
    text_at = 25 + 12 * count + Int(place) % (damaged.size - 4 - (25 + 12 * count))
    damaged = match kind % 5 {
      0 => spliced(damaged, entry + 3, 4, (kind / 5 % 12).zero_pad(4))
      1 => spliced(damaged, entry + 7, 5, (kind / 5 % 12).zero_pad(5))
      2 => spliced(damaged, entry + 7, 5, "     ")
      3 => spliced(damaged, text_at, 0, "^")
      else => spliced(damaged, text_at, 0, "x")
    }
  }

  expect outcome(sharing_terminator(damaged)) == outcome(damaged)
}

test "two orders that fit equally well still tie when the last terminator is shared" {
  exchanged = each(
    "00083nam a2200061 a 45006500010     6510008     001000300018^ 0$aSea^ 0$aJapan^id^]",
    "00068nam a2200049 a 45006500010     6510008     ^ 0$aSea^ 0$aJapan^]",
  )

  expect repair(raw(exchanged)) fails :ambiguous
  expect repair(sharing_terminator(raw(exchanged))) fails Reason
}

test "a stray record terminator isn't taken for the shared one while the last field goes on" {
  fields: List<Text> = ["001a", "24510$aétudes"]
  shared = sharing_terminator(record_of(fields))
  for at in shared.size - 8..shared.size {
    expect mended(spliced(shared, at, 0, "]")) == record_of(fields)
  }

  // Read as bytes, both of these lengths end on the stray.
  stale = sharing_terminator(samples.stored_in(fields, [0, 1], in_characters: true))
  expect repair(swapped(stale, "des", "de]s")) fails :no_fit
}

test "a last length isn't read as characters if the record's isn't" {
  // In bytes it says that the period is in the terminator's place, and in characters that it's
  // text.
  sound = record_of(["1001 $aBrontë", "24510$aÉmile"])
  damaged = swapped(sound, "mile^", "mile.")
  expect repair(damaged) fails :terminator_or_text
  expect repair(spliced(damaged, 0, 5, (sound.size - 1).zero_pad(5))) fails :terminator_or_text
}

test "an empty field isn't moved to the end of a record that has all its terminators" {
  sound = record_of(["001", "003id"])
  expect mended(spliced(sound, 31, 5, "00004")) == sound
}

test "fields aren't shifted to reach a later record terminator that the lengths also fit" {
  shared = sharing_terminator(samples.stored_in(["CAT.", "001", "001é"], [1, 0, 2]))
  expect repair(shared + raw("x]")) fails :no_fit
}

test "a scrap that ends in a record terminator never changes a whole record's text" {
  set_time_limit(120s)
  order = each([0, 1, 2], [0, 2, 1], [1, 0, 2], [1, 2, 0], [2, 0, 1], [2, 1, 0])
  texts: List<Str> = ["", "a", "\t ", "é", "東"]
  for first in texts {
    for second in texts {
      for third in texts {
        whole = samples.stored_in(["CAT{first}", "001{second}", "003{third}"], order)
        for scrap in ["x]", "xy]"] {
          expect (mended(sharing_terminator(whole) + raw(scrap)) catch _ { continue }) == whole
        }
      }
    }
  }
}
