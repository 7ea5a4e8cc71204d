import ./src/loading { salvage, verdicts }
import ./src/samples { book, book_fields, moby, raw, record_of, spliced, stored_in }

test "an empty export has no findings" { expect salvage([]).is_empty() }

test "sound records come out byte for byte" {
  shuffled = stored_in(book_fields, [4, 0, 2, 1, 3])
  expect salvage(book() + shuffled) == [
    Finding { offset: 0, original: book(), verdict: :sound },
    Finding { offset: book().size, original: shuffled, verdict: :sound },
  ]
}

test "what lies between records is quarantined with its reason" {
  expect verdicts(concat(["TAPE 7", book(), "\r\n", book(), raw("]"), [0x1a]]))
    == [:quarantined(:no_leader), :sound, :quarantined(:padding), :sound, :quarantined(:padding)]
}

test "a sound record is found after one that's cut off anywhere, even with an odd leader" {
  odd = spliced(spliced(book(), 5, 7, "0000000"), 20, 4, "    ")
  for size in 1..book().size {
    findings = salvage(book()[..size] + odd)
    expect findings.last() == Finding { offset: size, original: odd, verdict: :sound }
  }
}

test "any bytes are handed back once and in order" (before: List<u8>, after: List<u8>) {
  bytes = concat([before, book(), after])
  var seen = List<u8>()
  for finding in salvage(bytes) {
    expect finding.offset == seen.size
    seen.extend(finding.original)
  }

  expect seen == bytes
}

test "long damage comes back in pieces, however it's pushed" {
  bytes = concat([book(), "x".repeat(2 * framing.max_stretch_size - 10), book()])
  findings = salvage(bytes, each(7, 100_000, 1_000_000))
  expect findings.map(finding => finding.original.size)
    == [book().size, framing.max_stretch_size, framing.max_stretch_size - 10, book().size]
}

test "findings wait for the lookahead or the end, and nothing can be pushed after that" {
  var salvager = Salvager.new()
  salvager.push(record_of(["001a"]))
  expect salvager.next() is none
  salvager.finish()
  expect salvager.push(book()) fails :already_finished
  expect salvager.next()?.original == record_of(["001a"])
  expect salvager.next() is none
}

type Damage = cut(u8, u8) | field_end(u8) | record_end(u8) | digit(u8) | noise(u8, u8)

fn damaged(sound: [u8], damages: [Damage]) -> List<u8> {
  var bytes = copy sound
  for damage in damages {
    (place, count, text) = match damage {
      :cut(at, count) => (at, Int(count), List<u8>())
      :field_end(at) => (at, 0, raw("^"))
      :record_end(at) => (at, 0, raw("]"))
      :digit(at) => (at, 1, raw("7"))
      :noise(at, byte) => (at, 1, List.filled(1, byte))
    }

    at = Int(place) % (bytes.size + 1)
    bytes = concat([bytes[..at], text, bytes[min(at + count, bytes.size)..]])
  }

  bytes
}

test "salvaged records need no second salvage, and spare their neighbors" (damages: List<Damage>) {
  bytes = concat([book(), damaged(book(), damages), book()])
  findings = salvage(bytes)
  expect findings == salvage(bytes, 1)
  expect findings.first()?.verdict == :sound
  expect findings.last()
    == Finding { offset: bytes.size - book().size, original: book(), verdict: :sound }
  for finding in findings {
    if finding.verdict is :repaired(repair) { expect verdicts(repair.record) == [:sound] }
  }
}

test "an export longer than the lookahead gives the same findings however it's pushed" {
  set_time_limit(120s)
  note = record_of(["001a", "500  $a{"x".repeat(9000)}"])
  bytes = concat([note[..note.size - 1], book()[..100], note, "\r\n"]).repeat(15)
  findings = salvage(bytes, bytes.size)
  expect findings.size == 60
  expect salvage(bytes, each(13, 65_536)) == findings
}

test "a title that comes after many blanks isn't called padding" {
  scrap = raw("{" ".repeat(40)}10$aTypee.^]")
  expect salvage(concat([raw(moby), scrap, raw(moby)])) == [
    Finding { offset: 0, original: raw(moby), verdict: :sound },
    Finding { offset: 108, original: scrap, verdict: :quarantined(:no_leader) },
    Finding { offset: 160, original: raw(moby), verdict: :sound },
  ]
}

test "control characters, and bytes that aren't UTF-8, are made visible" {
  expect visible(raw("1 $aBrontë\r\n\u{0}\u{7f}\u{85}^"))
    == "1 <1f>aBrontë<0d><0a><00><7f><c2><85><1e>"
  expect visible(concat(["Bront", [0xeb], ", E."])) == "Bront<eb>, E."
}
