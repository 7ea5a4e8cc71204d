import ./judging { Finding, Verdict }
import ./loading { mended, salvage, verdicts }
import ./rebuild { Changes }
import ./repair { Repair, repair }
import ./samples { book, moby, raw, record_of, sharing_terminator, spliced, stored_in, swapped }

// The record terminator closes this record's last field, and both lengths count it.
const moby_shared = "00107nam a2200061 a 4500001000900000100002200009245001500031"
  + "^67026020^1 $aMelville, Herman.^10$aMoby Dick.]"

fn moby_repaired() -> Verdict {
  :repaired(Repair {
    record: raw(moby),
    changes: Changes {
      record_length: true,
      base_address: false,
      field_lengths: 0,
      field_positions: 0,
      terminators: true,
    },
  })
}

test "a last field that's closed by the record terminator gets a terminator of its own" {
  expect verdicts(raw(moby_shared)) == [moby_repaired()]
}

test "a shared terminator is supplied for an only field, one out of order, or one in characters" {
  (damaged, wanted) = each(
    (
      "00046nam a2200037 a 4500001000900000^67026020]",
      "00047nam a2200037 a 4500001000900000^67026020^]",
    ),
    (
      "00107nam a2200061 a 4500001000900000100002200024245001500009^67026020^10$aMoby Dick.^1 $aMelville, Herman.]",
      "00108nam a2200061 a 4500001000900000100002200024245001500009^67026020^10$aMoby Dick.^1 $aMelville, Herman.^]",
    ),
    (
      "00100nam a2200061 a 4500001000900000100001900009245001100028^67026020^1 $aBrontë, Emily.^10$aPoems.]",
      "00102nam a2200061 a 4500001000900000100002000009245001100029^67026020^1 $aBrontë, Emily.^10$aPoems.^]",
    ),
  )

  [:repaired(repaired)] = verdicts(raw(damaged)) else panic("it should be one repaired record")
  expect repaired.record == raw(wanted)
}

test "records that share their last terminator are told apart from padding and sound ones" {
  expect salvage(raw("{moby_shared}\r\n{moby}{moby_shared}")) == [
    Finding { offset: 0, original: raw(moby_shared), verdict: moby_repaired() },
    Finding { offset: 107, original: raw("\r\n"), verdict: :quarantined(:padding) },
    Finding { offset: 109, original: raw(moby), verdict: :sound },
    Finding { offset: 217, original: raw(moby_shared), verdict: moby_repaired() },
  ]
}

test "a last length that puts a printable byte in the shared terminator's place is quarantined" {
  expect verdicts(swapped(raw(moby_shared), "2450015", "2450014"))
    == [:quarantined(:terminator_or_text)]
}

test "a terminator that has moved is still a tie, however the last field is closed" {
  expect verdicts(swapped(raw(each(moby, moby_shared)), "20^1 ", "201^ "))
    == [:quarantined(:ambiguous)]
}

test "a whole record that shares its last terminator is repaired, though it quotes a leader" {
  whole = record_of(["001a", "500  $aIts leader was 00714cam a2200205 a 4500 before the merger."])
  [:repaired(repaired), :sound] =
    verdicts(sharing_terminator(whole) + book()) else panic("it should be one repaired record")
  expect repaired.record == whole
}

test "a record that shares its last terminator isn't whole with a spoiled tag or a lost leader" {
  shared = sharing_terminator(book())
  expect verdicts(spliced(shared, 48, 1, "?")) == [:quarantined(:unreadable_directory)]
  expect verdicts(spliced(spliced(shared, 5, 7, "0000000"), 20, 4, "    "))
    == [:quarantined(:no_leader)]
}

// Texts that could pass for a terminator's place, for padding, or for a count of characters.
const awkward_texts: List<Str> = ["", "a", "\t", " ", "é", "10$a"]

test "each small record that shares its last terminator gets the repair that weighing it gives" {
  set_time_limit(120s)
  order = each([0, 1, 2], [0, 2, 1], [1, 0, 2], [1, 2, 0], [2, 0, 1], [2, 1, 0])
  for first in awkward_texts {
    for second in awkward_texts {
      for third in awkward_texts {
        whole = stored_in(["001{first}", "245{second}", "CAT{third}"], order)
        shared = sharing_terminator(whole)
        (_, weighed) = repair(shared)
        expect weighed.record == whole
        expect verdicts(shared) == [:repaired(weighed)]
      }
    }
  }
}

test "a record that seems whole isn't closed at a terminator that may be a stray or a spare" {
  stale = sharing_terminator(stored_in(["001a", "24510$aétudes"], [0, 1], in_characters: true))
  expect verdicts(swapped(stale, "des", "de]s")) == [:quarantined(:no_fit)]
  expect verdicts(raw(moby_shared + each("]", "^"))) == [moby_repaired()]
}

test "a sound record comes out even if the bytes before it would make a whole record with it" {
  inner = record_of([])
  outer = sharing_terminator(record_of(["00100026nam a2200025 a 4500", "500"]))
  expect salvage(outer).last()
    == Finding { offset: outer.size - inner.size, original: inner, verdict: :sound }
}

// Characters of each size in UTF-8, and control characters that could pass for a spoiled
// terminator.
table Letter  | text: Str {
  plain       | "a"
  period      | "."
  blank       | " "
  tab         | "\t"
  line_feed   | "\n"
  null        | "\u{0}"
  two_bytes   | "é"
  three_bytes | "東"
  four_bytes  | "𝄞"
}

// The fields are stored in the order of their places.
data DrawnField { is_control: Bool, letters: List<Letter>, place: u8 }

type DrawnFields = List<DrawnField> where 1 <= it.size <= 6

fn record_from(drawn: DrawnFields, ending: Str, in_characters: Bool = false) -> List<u8> {
  order = List.filled_by(drawn.size, index => index).sorted_by(index => drawn[index].place)
  var fields = drawn.map(field => {
    opening = if field.is_control { "001" } else { "24510$a" }
    opening + field.letters.first_items(8).map(letter => letter.text).join("")
  })

  fields[order[order.size - 1]].add(ending)
  stored_in(fields, order, in_characters)
}

test "a whole record that shares its last terminator is always put right" (drawn: DrawnFields) {
  set_time_limit(120s)
  for letter in Letter.all {
    sound = record_from(drawn, letter.text)
    for in_characters in [false, true] {
      damaged = sharing_terminator(record_from(drawn, letter.text, in_characters))
      for after in ["", "\r\n", "junk", "rest of^another^]"] {
        (size, repaired) = repair(damaged + raw(after))
        expect (size, repaired.record) == (damaged.size, sound)
      }
    }
  }
}

test "a shared terminator closes an empty last field too" {
  fields: List<Text> = ["001{each("id", "idé", "東京")}", "500"]
  damaged = sharing_terminator(stored_in(fields, [0, 1], each(false, true)))
  expect mended(damaged + raw(each("", "\r\n"))) == record_of(fields)
}

type Outcome = repaired(List<u8>) | quarantined(Reason)

fn outcome(stretch: [u8]) -> Outcome {
  :repaired(mended(stretch) catch reason { return :quarantined(reason) })
}

test "sharing the last terminator makes no tie and settles none, whatever comes before that field" (
  drawn: DrawnFields,
  changes: List<(u8, u8)>,
) {
  // The last field is listed and stored last. Its entry and its terminators are spared.
  fields = drawn + [DrawnField { is_control: true, letters: [], place: 255 }]
  var damaged = record_from(fields.last_items(6), "id")
  count = min(fields.size, 6)
  for (place, kind) in changes.first_items(3) {
    entry = 24 + 12 * (Int(place) % (count - 1))
    text_at = 25 + 12 * count + Int(place) % (damaged.size - 4 - (25 + 12 * count))
    damaged = match kind % 5 {
      0 => spliced(damaged, entry + 3, 4, (kind / 5 % 12).zero_pad(4))
      1 => spliced(damaged, entry + 7, 5, (kind / 5 % 12).zero_pad(5))
      2 => spliced(damaged, entry + 7, 5, "     ")
      3 => spliced(damaged, text_at, 0, "^")
      else => spliced(damaged, text_at, 0, "x")
    }
  }

  expect outcome(sharing_terminator(damaged)) == outcome(damaged)
}

test "two orders that fit equally well still tie when the last terminator is shared" {
  exchanged = each(
    "00083nam a2200061 a 45006500010     6510008     001000300018^ 0$aSea^ 0$aJapan^id^]",
    "00068nam a2200049 a 45006500010     6510008     ^ 0$aSea^ 0$aJapan^]",
  )

  expect repair(raw(exchanged)) fails :ambiguous
  expect repair(sharing_terminator(raw(exchanged))) fails Reason
}

test "a stray record terminator isn't taken for the shared one while the last field goes on" {
  fields: List<Text> = ["001a", "24510$aétudes"]
  shared = sharing_terminator(record_of(fields))
  for at in shared.size - 8..shared.size {
    expect mended(spliced(shared, at, 0, "]")) == record_of(fields)
  }

  // Read as bytes, both of these lengths end on the stray.
  stale = sharing_terminator(stored_in(fields, [0, 1], in_characters: true))
  expect repair(swapped(stale, "des", "de]s")) fails :no_fit
}

test "a last length isn't read as characters if the record's isn't" {
  // In bytes it says that the period is in the terminator's place, and in characters that it's
  // text.
  sound = record_of(["1001 $aBrontë", "24510$aÉmile"])
  damaged = swapped(sound, "mile^", "mile.")
  expect repair(damaged) fails :terminator_or_text
  expect repair(spliced(damaged, 0, 5, (sound.size - 1).zero_pad(5))) fails :terminator_or_text
}

test "an empty field isn't moved to the end of a record that has all its terminators" {
  sound = record_of(["001", "003id"])
  expect mended(spliced(sound, 31, 5, "00004")) == sound
}

test "fields aren't shifted to reach a later record terminator that the lengths also fit" {
  shared = sharing_terminator(stored_in(["CAT.", "001", "001é"], [1, 0, 2]))
  expect repair(shared + raw("x]")) fails :no_fit
}

test "a scrap that ends in a record terminator never changes a whole record's text" {
  set_time_limit(120s)
  order = each([0, 1, 2], [0, 2, 1], [1, 0, 2], [1, 2, 0], [2, 0, 1], [2, 1, 0])
  texts: List<Str> = ["", "a", "\t ", "é", "東"]
  for first in texts {
    for second in texts {
      for third in texts {
        whole = stored_in(["CAT{first}", "001{second}", "003{third}"], order)
        for scrap in ["x]", "xy]"] {
          expect (mended(sharing_terminator(whole) + raw(scrap)) catch _ { continue }) == whole
        }
      }
    }
  }
}
