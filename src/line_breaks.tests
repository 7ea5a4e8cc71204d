import random
import ./drawing { drawn_record, edited, followers, one_of, spoiled }
import ./loading { loaded }
import ./samples { closed_by, pairs, raw, without_codes }

test "a record with a pair for each terminator loads what it would with lone line feeds" (
  seed: u16,
) {
  set_time_limit(120s)
  var rng = random.new(Int(seed))
  for _ in 0..10 {
    var record = edited(drawn_record(edit rng), edit rng)
    if rng.below(2) == 0 { record = spoiled(record, edit rng) }
    if rng.below(8) == 0 { record = without_codes(record) }
    if rng.below(4) == 0 { _ = record.pop() }
    after = raw(one_of(followers, edit rng))

    // The text has no line feed, so one in a field is a terminator's. That's never loaded.
    wanted = loaded(closed_by(record, "\n") + after).filter(found => not found.has('\n'))
    for pair in pairs { expect loaded(closed_by(record, pair) + after) == wanted }
  }
}
