import random
import ../salvager { accept, propose }
import ./drawing { alphabets, author_and_notes, written_in }
import ./judging { Finding }
import ./loading { loaded, only_repair, salvage, verdicts }
import ./repair { repair }
import ./samples {
  blanked, book, closed_by, moby, moby_cut_short, moby_head, raw, record_of, sharing_terminator,
  spliced, stored_in, swapped, whale, whale_mended,
}

test "a record that shares its last terminator isn't closed a byte before its text ends" {
  shared = sharing_terminator(record_of(["001a", "260  $c1851"]))
  expect repair(shared[..shared.size - 2]) fails :cut_short
}

test "a length that counts characters isn't read as bytes to close a record that was cut short" {
  record = stored_in(["1001 $aBrontë", "260  $aOrléans,$c1851"], [0, 1], in_characters: true)
  expect repair(record[..record.size - 3]) fails :cut_short
}

test "a record isn't closed in the middle of a character" {
  record = stored_in(["001a", "260  $aТверь"], [0, 1], in_characters: true)
  expect repair(record[..record.size - 7]) fails :cut_short
}

test "the blanks that end a last field aren't dropped as padding by shifting the field" {
  record = record_of(["24510$aOde", "008850101 eng "])
  expect repair(closed_by(record[..record.size - 2], "\n")) fails :terminator_or_text
}

// The first field shows whether the record counts bytes or characters.
fn ending_with(field: Str, in_characters: Bool) -> List<u8> {
  stored_in(["1001 $aЧехов, Антон", "24510$aLa Cerisaie, comédie", field], [0, 1, 2], in_characters)
}

const last_fields: List<Str> = [
  "260  $c1851",
  "260  $aOrléans, 1851",
  "651 0$aМосква",
  "CAT東京 𝄞 1922",
  "003DLC",
  "008eng  ",
]

test "no record is repaired once its text is cut, whatever it counts and however it ended" {
  set_time_limit(120s)
  whole = ending_with(each(last_fields), each(false, true))
  for record in [whole, sharing_terminator(whole)] {
    for size in 36..whole.size - 2 {
      for padding in ["", "\r\n", "    "] {
        expect repair(record[..size] + raw(padding)) fails Reason
      }
    }
  }
}

test "a record that has all its text is restored without its last two terminators" {
  field = each(last_fields.filter(field => not field.ends_with(" ")))
  whole = ending_with(field, each(false, true))
  expect repair(whole[..whole.size - 2]).1.record == ending_with(field, false)
}

test "no stray record terminator cuts off the end of a last field" {
  field = each(last_fields)
  whole = ending_with(field, each(false, true))
  shared = sharing_terminator(each(whole, blanked(whole, :positions, [0, 1, 2])))
  for at in shared.size - field.size + 2..shared.size - 1 {
    (_, repaired) = repair(spliced(shared, at, 0, "]")) catch _ { continue }
    expect repaired.record == ending_with(field, false)
  }
}

test "a record that has lost the end of its text isn't passed off as whole" {
  for size in 36..book().size - 2 {
    expect repair(book()[..size]) fails :cut_short
    expect repair(book()[..size] + raw("]")) fails Reason
    expect repair(book()[..size] + List.filled(300, u8(0))) fails Reason
  }
}

// Its lengths count characters, and its title should be "Анна Каренина".
const tolstoy = "00107nam a2200061 a 4500001000900000100001800009245001800027"
  + "^67026020^1 $aТолстой, Лев.^10$a"

test "half a title isn't repaired as whole because a record terminator follows it" {
  title = each("Анна Ка]", "Анна Ка]\r\n", "Анна Ка]TAPE 7", "Анна]")
  damaged = spliced(raw(tolstoy + title), 0, 5, each("00107", "00106"))
  expect verdicts(damaged) == [:quarantined(:cut_short)]
  expect loaded(damaged).is_empty()
}

test "a whole title that counts characters is repaired, though the record terminator closes it" {
  expect only_repair(spliced(raw(tolstoy + "Анна Каренина]"), 0, 5, "00106")).record
    == record_of(["00167026020", "1001 $aТолстой, Лев.", "24510$aАнна Каренина"])
}

test "a record that counts characters is never repaired once it's cut and then closed" (seed: u8) {
  set_time_limit(120s)
  var rng = random.new(Int(seed))
  alphabet = alphabets[1 + rng.below(alphabets.size - 1)]
  fields = written_in(alphabet, [rng.below(12), 1 + rng.below(12)], edit rng)
  order = if rng.below(2) == 0 { [0, 1, 2] } else { [0, 2, 1] }
  written = stored_in(fields, order, in_characters: true)
  whole = if rng.below(3) == 0 { blanked(written, :lengths, [0, 1, 2]) } else { written }

  // The first field has to be there, to show what the numbers count.
  for record in [whole, sharing_terminator(written)] {
    for size in whole.find_all_bytes(raw("^"))[1]..whole.size - 2 {
      expect repair(record[..size] + raw("]")) fails Reason
    }
  }
}

test "with line feeds and no record terminator, a last field that's too short was cut short" {
  expect salvage(raw(moby_cut_short + moby)) == [
    Finding { offset: 0, original: raw(moby_cut_short), verdict: :quarantined(:cut_short) },
    Finding { offset: 101, original: raw(moby), verdict: :sound },
  ]
}

test "a record with line feeds is cut short wherever its last field is cut, with any padding" {
  whole = raw(moby.replace("^", "~").replace("Herman", each("Herman", "Her]man")))
  padding = each("\n", "\n\n", "\n\u{0} ")
  for lost in 1..=11 {
    expect verdicts(concat([whole[..whole.size - 2 - lost], padding])) == [:quarantined(:cut_short)]
  }
}

test "a short last field is an edit with a record terminator, real terminators, or in characters" {
  edited = record_of(["00167026020", "1001 $aMelville, Herman.", "24510$aMoby"])
  expect only_repair(raw(moby_cut_short + "]")).record == edited
  expect only_repair(raw(moby_cut_short.replace("~", "^"))).record == edited
  expect only_repair(raw(moby_cut_short.replace("Moby", "Moby éék"))).record
    == swapped(raw(moby), "Dick.", "éék")
}

test "a record that was cut short in its last field isn't accepted, whatever its reason" {
  start = "{moby_head}^67026020^1 $aMelville, Herman.^10$aMoby"
  damaged = each(
    start + "\u{0}".repeat(8),
    start + "\u{0}".repeat(200),
    start + " ".repeat(200),
    start + "]",
    start.replace("^", "\r\n") + "\r\n",
    "{moby_head}\n67026020\n1 $aMelville, Herman.\n10\n",
    "00106nam a2200061 a 4500001000900000100001800009245001700027"
      + "^67026020^1 $aТолстой, Лев.^10$aВойна",
  )

  expect verdicts(raw(damaged)) is [:quarantined(_)]
  expect loaded(raw(damaged)).is_empty()
}

test "a last field that was edited is accepted only if it's closed" {
  start = whale[..whale.size - 2]
  expect loaded(raw(start + "^")) == [raw(whale_mended)]
  expect loaded(raw(start + "]")).is_empty()

  // A line feed may be padding, unless the record terminator follows it.
  expect loaded(raw(start.replace("^", "\n") + "\n]")) == [raw(whale_mended)]
  expect loaded(raw(start.replace("^", "\n") + "\n")).is_empty()
}

test "a last field that isn't closed is accepted if it has just its length, padding aside" {
  described: List<Text> = ["001a", "1001 $aЧехов", "24510$aЧайка", "260  $aМосква", "500  $aПьеса"]
  stored: List<Text> = ["001a", "1001 $aЧехов", "24510$aДуэль.", "260  $aТула", "500  $aПьеса"]
  whole = record_of(stored)
  damaged =
    stored_in(described, [0, 1, 2, 3, 4], each(false, true))[..85] + whole[85..whole.size - 2]
  expect loaded(damaged + raw(each("", "]", "\r\n", "    "))) == [whole]
}

test "an empty last field needs a terminator of its own" {
  expect loaded(raw("{moby_head}^67026020^^]")).is_empty()
  expect loaded(raw("{moby_head}^67026020^^^]")) == [record_of(["00167026020", "100", "245"])]
}

const words: List<Str> = ["Moby", " ", "1851", ".", "études", "Война", "東京"]

const paddings: List<Str> = ["", "\n", "\r\n", "\u{0}", " ", "\u{1a}"]

test "no record is accepted once it's cut, whatever closed its fields and whatever follows" (
  seed: u16,
) {
  set_time_limit(120s)
  var rng = random.new(Int(seed))
  fields = author_and_notes(words, 0, edit rng)
  var order = List.filled_by(fields.size, index => index)
  if rng.below(3) == 0 { rng.shuffle(edit order[1..]) }
  record = stored_in(fields, order, in_characters: rng.below(2) == 0)
  terminator = raw(["^", "^", "\n", "\u{0}", "\r\n", "^\n"][rng.below(6)])
  for size in record.find_all_bytes(raw("^"))[1] + 1..record.size - 2 {
    padding = paddings[rng.below(paddings.size)].repeat([1, 1, 5, 200][rng.below(4)])
    ending = raw(["", "]"][rng.below(2)] + padding)
    damaged = closed_by(record[..size], terminator) + ending
    for finding in salvage(damaged) { expect accept(finding) is none }
  }
}

test "a record isn't accepted if its first proposal makes up a last field out of earlier ones" {
  (second, third, ending) = each(
    ("005xétudes", "005x", "\n1 $aЧехов\nxétudes\n     "),
    ("005x1851", "500  $aMoby", "^1 $aЧехов^x1851^\r\n"),
  )

  whole = stored_in(["1001 $aЧехов", second, third], [0, 1, 2], in_characters: true)
  stretch = whole[..60] + raw(ending)
  expect not propose(stretch).list.is_empty()
  expect loaded(stretch).is_empty()
}
