import ./src/loading { accepted, loaded, salvage, verdicts }
import ./src/samples {
  book, book_fields, closed_by, moby, moby_edited, moby_head, raw, record_of, sharing_terminator,
  spliced, stored_in, swapped, whale, whale_mended, without_codes,
}

test "an empty export has no findings" { expect salvage([]).is_empty() }

test "sound records come out byte for byte" {
  shuffled = stored_in(book_fields, [4, 0, 2, 1, 3])
  expect salvage(book() + shuffled) == [
    Finding { offset: 0, original: book(), verdict: :sound },
    Finding { offset: book().size, original: shuffled, verdict: :sound },
  ]
}

test "what lies between records is quarantined with its reason" {
  expect verdicts(concat(["TAPE 7", book(), "\r\n", book(), raw("]"), [0x1a]]))
    == [:quarantined(:no_leader), :sound, :quarantined(:padding), :sound, :quarantined(:padding)]
}

test "a sound record is found after one that's cut off anywhere, even with an odd leader" {
  odd = spliced(spliced(book(), 5, 7, "0000000"), 20, 4, "    ")
  for size in 1..book().size {
    findings = salvage(book()[..size] + odd)
    expect findings.last() == Finding { offset: size, original: odd, verdict: :sound }
  }
}

test "any bytes are handed back once and in order" (before: List<u8>, after: List<u8>) {
  bytes = concat([before, book(), after])
  var seen = List<u8>()
  for finding in salvage(bytes) {
    expect finding.offset == seen.size
    seen.extend(finding.original)
  }

  expect seen == bytes
}

test "long damage comes back in pieces, however it's pushed" {
  bytes = concat([book(), "x".repeat(2 * framing.max_stretch_size - 10), book()])
  findings = salvage(bytes, each(7, 100_000, 1_000_000))
  expect findings.map(finding => finding.original.size)
    == [book().size, framing.max_stretch_size, framing.max_stretch_size - 10, book().size]
}

test "findings wait for the lookahead or the end, and nothing can be pushed after that" {
  var salvager = Salvager.new()
  salvager.push(record_of(["001a"]))
  expect salvager.next() is none
  salvager.finish()
  expect salvager.push(book()) fails :already_finished
  expect salvager.next()?.original == record_of(["001a"])
  expect salvager.next() is none
}

type Damage = cut(u8, u8) | field_end(u8) | record_end(u8) | digit(u8) | noise(u8, u8)

fn damaged(sound: [u8], damages: [Damage]) -> List<u8> {
  var bytes = copy sound
  for damage in damages {
    (place, count, text) = match damage {
      :cut(at, count) => (at, Int(count), List<u8>())
      :field_end(at) => (at, 0, raw("^"))
      :record_end(at) => (at, 0, raw("]"))
      :digit(at) => (at, 1, raw("7"))
      :noise(at, byte) => (at, 1, List.filled(1, byte))
    }

    at = Int(place) % (bytes.size + 1)
    bytes = concat([bytes[..at], text, bytes[min(at + count, bytes.size)..]])
  }

  bytes
}

test "salvaged records need no second salvage, and spare their neighbors" (damages: List<Damage>) {
  bytes = concat([book(), damaged(book(), damages), book()])
  findings = salvage(bytes)
  expect findings == salvage(bytes, 1)
  expect findings.first()?.verdict == :sound
  expect findings.last()
    == Finding { offset: bytes.size - book().size, original: book(), verdict: :sound }
  for finding in findings {
    if finding.verdict is :repaired(repair) { expect verdicts(repair.record) == [:sound] }
  }
}

test "an export longer than the lookahead gives the same findings however it's pushed" {
  set_time_limit(120s)
  note = record_of(["001a", "500  $a{"x".repeat(9000)}"])
  bytes = concat([note[..note.size - 1], book()[..100], note, "\r\n"]).repeat(15)
  findings = salvage(bytes, bytes.size)
  expect findings.size == 60
  expect salvage(bytes, each(13, 65_536)) == findings
}

test "a title that comes after many blanks isn't called padding" {
  scrap = raw("{" ".repeat(40)}10$aTypee.^]")
  expect salvage(concat([raw(moby), scrap, raw(moby)])) == [
    Finding { offset: 0, original: raw(moby), verdict: :sound },
    Finding { offset: 108, original: scrap, verdict: :quarantined(:no_leader) },
    Finding { offset: 160, original: raw(moby), verdict: :sound },
  ]
}

test "control characters, and bytes that aren't UTF-8, are made visible" {
  expect visible(raw("1 $aBrontë\r\n\u{0}\u{7f}\u{85}^"))
    == "1 <1f>aBrontë<0d><0a><00><7f><c2><85><1e>"
  expect visible(concat(["Bront", [0xeb], ", E."])) == "Bront<eb>, E."
}

test "a quarantined record is accepted by its first proposal" {
  expect accepted(raw(whale + each("", "TAPE 7")), :different_text) == raw(whale_mended)
  expect accepted(without_codes(raw(whale)), :no_leader) == without_codes(raw(whale_mended))
  expect accepted(raw(moby.replace("^", "\n\r")), :no_fit) == raw(moby)
}

test "nothing is accepted for a sound or repaired record, or without a proposal" {
  [finding] = salvage(raw(each(moby, moby[..107], "\r\n", "TAPE 7", "{moby_head}^a^b]")))
    else panic("it should be one stretch")
  expect accept(finding) is none
}

test "a record that was cut short isn't accepted" {
  damaged = "{moby_head}~67026020~1 $aMelville, Herman.~10$aMoby~"
  expect accepted(raw(damaged), :cut_short) is none
}

test "a tie isn't accepted, even if its leader is spoiled" {
  tied = each(
    swapped(raw(moby), "20^1", "201^"),
    sharing_terminator(swapped(raw(moby), "20^1", "201^")),
    raw("00068nam a2200049 a 45006500010     6510008     ^ 0$aSea^ 0$aJapan^]"),
  )

  expect accepted(tied, :ambiguous) is none
  expect accepted(without_codes(tied), :no_leader) is none
}

test "nor is a record whose lengths fit two ends" {
  stale = sharing_terminator(stored_in(["001a", "24510$aétudes"], [0, 1], in_characters: true))
  expect accepted(swapped(stale, "des", "de]s"), :no_fit) is none
}

test "a record with too many repairs to compare is accepted by its plain reading" {
  uniform = record_of(List<Text>.filled(300, "009aaa"))
  expect accepted(uniform.replace(raw("a^"), "a\r\n"), :too_tangled) == uniform
}

test "a record with line feeds for terminators is accepted only if it's cut at those" {
  stand_in = each("\n", "\u{0}")
  expect accepted(closed_by(raw(whale), stand_in), :different_text) == raw(whale_mended)

  moved = raw("{moby_head}^670260201 $aMelville, Herman.^^10$aMoby Dick.^]")
  expect accepted(closed_by(moved, stand_in), :terminator_or_text) is none
}

test "with a line feed too many, the first proposal is accepted though it keeps some" {
  damaged = "{moby_head}~67026020~1 $aMelville,~Herman~10$aMoby Dick.~]"
  expect accepted(raw(damaged), :terminator_or_text)
    == swapped(raw(moby), ", Herman.", ",\nHerman\n")
}

const the_red = "{moby_head}^67026020^1 $aMelville, Herman.^10$aThe red"

test "the end of a title isn't taken for the next record's leader" {
  damaged = raw(the_red + each(moby[6..], "00000{moby[5..]}", "00107{moby[5..]}", whale[6..]))
  expect verdicts(damaged) == [:quarantined(:cut_short), :quarantined(:unsure_leader)]
  expect loaded(damaged).is_empty()
}

test "that holds whatever reason the record that was cut short has" {
  before = each(the_red + "\u{0}".repeat(200), the_red + "]", the_red[50..], moby[..30])
  expect verdicts(raw("{before}00000{moby[5..]}")).last() == :quarantined(:unsure_leader)
}

test "a ruling can still load the record that follows it" {
  [_, finding] = salvage(raw("{the_red}00000{moby[5..]}")) else panic("it should be two stretches")
  [proposal] = propose(finding.original).list else panic("it should have one proposal")
  expect apply_ruling(finding.original, proposal.ruling).repair.record == raw(moby)
}

test "a record whose length agrees with something is still loaded after one that was cut short" {
  second_edition =
    record_of(["00167026020", "1001 $aMelville, Herman.", "24510$aMoby Dick, 2nd ed."])
  edited = raw(moby.replace("Dick.", "Dick, 2nd ed."))
  in_characters = stored_in(["001a", "24510$aétudes"], [0, 1], in_characters: true)
  (next, wanted) = each(
    (raw(moby), raw(moby)),
    (edited, second_edition),
    (spliced(edited, 0, 5, "00116"), second_edition),
    (sharing_terminator(swapped(raw(moby), "Herman.", "Herman")), raw(moby_edited)),
    (spliced(in_characters, 27, 9, "000000000"), record_of(["001a", "24510$aétudes"])),
    (raw(whale), raw(whale_mended)),
  )

  expect salvage(raw(the_red) + next).map(finding => finding.original.size) == [103, next.size]
  expect loaded(raw(the_red) + next) == [wanted]
}

test "a record with no length is still repaired after anything that wasn't cut short" {
  before = each(
    "",
    "TAPE 7",
    "10$aTypee.^]",
    moby[..107],
    whale,
    whale[..whale.size - 1],
    whale + "TAPE 7",
    the_red + moby,
  )

  expect salvage(raw("{before}00000{moby[5..]}")).last()?.verdict is some(:repaired(_))
}
