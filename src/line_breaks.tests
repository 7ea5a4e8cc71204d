import random
import ../salvager { apply_ruling, propose }
import ./drawing { drawn_record, edited, followers, one_of, spoiled }
import ./loading { accepted, loaded, verdicts }
import ./repair { Repair, terminators_replaced }
import ./samples {
  book, closed_by, merimee, moby, moby_cut_short, moby_head, pairs, raw, record_of,
  sharing_terminator, spliced, stored_in, whale, without_codes,
}

test "no part of a pair is kept to make up for lost periods" {
  stale = raw("{moby_head}^67026020^1 $aMelville, Herman^10$aMoby Dick^]")
  expect loaded(closed_by(stale, each(pairs)))
    == [record_of(["00167026020", "1001 $aMelville, Herman", "24510$aMoby Dick"])]
}

test "a record with pairs gets the verdict that it would with line feeds" {
  record = raw(each(moby, moby_cut_short.replace("~", "^"), whale, merimee))
  expect verdicts(closed_by(record, each(pairs))) == verdicts(closed_by(record, "\n"))
}

test "a record that's sound but for its pairs comes out, however odd, and keeps other line breaks" {
  whole = each(
    spliced(book(), 48, 1, "?"),
    record_of(["001a", "500  $aIt was 00041nam a2200037 a 4500001000300000id"]),
    record_of(["001a", "500  $aTwo\r\nlines", "500  $aTwo\nmore"]),
  )

  expect verdicts(closed_by(whole, each(pairs)) + book())
    == [:repaired(Repair { record: whole, changes: terminators_replaced }), :sound]
}

test "a record with pairs isn't accepted where a line feed would be kept in a field" {
  damaged =
    closed_by(raw("{moby_head}^67026020^1 $aMelville,\nHerman^10$aMoby Dick.^]"), each(pairs))
  expect accepted(damaged, :terminator_or_text) is none
}

test "a line feed that begins each field is text, if no pair closes the last" {
  whole = record_of(["001\nid", "003\né"])
  expect loaded(spliced(whole, 0, 5, "00000") + raw(each("", "x^\n"))) == [whole]

  shared = stored_in(["001\nid", "003\né"], [0, 1], in_characters: true)
  expect loaded(sharing_terminator(shared)) == [whole]
  expect loaded(closed_by(shared, "\r") + raw("\r\n")) == [whole]
}

test "no part of a pair is kept for want of a record terminator" {
  damaged = "{moby_head}^67026020^1 $aMelville, Herman.^10$aMoby Dick.^{each("", "]")}"
  expect loaded(closed_by(raw(damaged), each(pairs))) == [raw(moby)]
}

test "fields that are stored out of order between pairs keep their tags" {
  damaged = "00108nam a2200061 a 4500001000900000100002200024245001500009"
    + "^67026020^10$aMoby Dick.^1 $aMelville, Herman.^]"
  expect loaded(closed_by(raw(damaged), each(pairs))) == [raw(damaged)]
}

test "a record with some other two bytes for each terminator is left for a reviewer" {
  damaged = raw(moby.replace("^", "\n\r"))
  expect verdicts(damaged) == [:quarantined(:no_fit)]
  [proposal] = propose(damaged).list else panic("it should have one proposal")
  expect proposal.record == raw(moby)
  expect apply_ruling(damaged, proposal.ruling).repair.record == raw(moby)
}

test "a record with a pair for each terminator loads what it would with lone line feeds" (
  seed: u16,
) {
  set_time_limit(120s)
  var rng = random.new(Int(seed))
  for _ in 0..10 {
    var record = edited(drawn_record(edit rng), edit rng)
    if rng.below(2) == 0 { record = spoiled(record, edit rng) }
    if rng.below(8) == 0 { record = without_codes(record) }
    if rng.below(4) == 0 { _ = record.pop() }
    after = raw(one_of(followers, edit rng))

    // The text has no line feed, so one in a field is a terminator's. That's never loaded.
    wanted = loaded(closed_by(record, "\n") + after).filter(found => not found.has('\n'))
    for pair in pairs { expect loaded(closed_by(record, pair) + after) == wanted }
  }
}
