import random
import ../salvager { apply_ruling, propose }
import ./drawing { author_and_notes, one_of }
import ./loading { loaded, salvage, verdicts }
import ./samples {
  closed_by, moby, moby_edited, moby_head, raw, record_of, sharing_terminator, spliced, stored_in,
  swapped, whale, whale_mended,
}

const the_red = "{moby_head}^67026020^1 $aMelville, Herman.^10$aThe red"

test "the end of a title isn't taken for the next record's leader" {
  damaged = raw(the_red + each(moby[6..], "00000{moby[5..]}", "00107{moby[5..]}", whale[6..]))
  expect verdicts(damaged) == [:quarantined(:cut_short), :quarantined(:unsure_leader)]
  expect loaded(damaged).is_empty()
}

test "a leader with no length is doubted, whatever reason the cut record before it has" {
  before = each(the_red + "\u{0}".repeat(200), the_red + "]", the_red[50..], moby[..30])
  expect verdicts(raw("{before}00000{moby[5..]}")).last() == :quarantined(:unsure_leader)
}

test "a ruling can still load a record whose leader is doubted" {
  [_, finding] = salvage(raw("{the_red}00000{moby[5..]}")) else panic("it should be two stretches")
  [proposal] = propose(finding.original).list else panic("it should have one proposal")
  expect apply_ruling(finding.original, proposal.ruling).repair.record == raw(moby)
}

test "a record whose length agrees with something is still loaded after one that was cut short" {
  second_edition =
    record_of(["00167026020", "1001 $aMelville, Herman.", "24510$aMoby Dick, 2nd ed."])
  edited = raw(moby.replace("Dick.", "Dick, 2nd ed."))
  in_characters = stored_in(["001a", "24510$aétudes"], [0, 1], in_characters: true)
  (next, wanted) = each(
    (raw(moby), raw(moby)),
    (edited, second_edition),
    (spliced(edited, 0, 5, "00116"), second_edition),
    (sharing_terminator(swapped(raw(moby), "Herman.", "Herman")), raw(moby_edited)),
    (spliced(in_characters, 27, 9, "000000000"), record_of(["001a", "24510$aétudes"])),
    (raw(whale), raw(whale_mended)),
  )

  expect salvage(raw(the_red) + next).map(finding => finding.original.size) == [103, next.size]
  expect loaded(raw(the_red) + next) == [wanted]
}

test "a record with no length is still repaired after anything that wasn't cut short" {
  before = each(
    "",
    "TAPE 7",
    "10$aTypee.^]",
    moby[..107],
    whale,
    whale[..whale.size - 1],
    whale + "TAPE 7",
    the_red + moby,
  )

  expect salvage(raw("{before}00000{moby[5..]}")).last()?.verdict is some(:repaired(_))
}

// None has a digit, since a text that ends in the very digits that were lost leaves no trace.
const words: List<Str> = ["the red", " ", "whale", ".", "études", "Война и мир", "東京"]

test "wherever a lost block begins, no record is loaded with text for the start of its leader" (
  seed: u16,
) {
  set_time_limit(120s)
  var rng = random.new(Int(seed))
  fields = author_and_notes(words, 1, edit rng)
  order = List.filled_by(fields.size, index => index)
  first = stored_in(fields, order, in_characters: rng.below(2) == 0)

  // One of these is only loaded by --accept.
  second = one_of([raw(moby), raw(whale), sharing_terminator(raw(moby))], edit rng)
  terminator = raw(one_of(["^", "^", "\n", "\r\n"], edit rng))
  text_start = first.find_all_bytes(raw("^"))[1] + 1
  for _ in 0..5 {
    var kept = copy first[..text_start + rng.below(first.size - 1 - text_start)]

    // The first record may have a stray in its first field, or have lost its own leader too.
    if rng.below(6) == 0 { kept = spliced(kept, text_start - 5, 0, "]") }
    if rng.below(6) == 0 { kept = spliced(kept, 0, 30, "") }
    damaged = closed_by(kept + second[1 + rng.below(9)..], terminator)

    // README.md names this coincidence: what's left of the first record passes for all of it.
    if verdicts(damaged)[0] is :repaired(_) { continue }
    expect not loaded(damaged).any(record => record[24..].starts_with("0010009"))
  }
}
