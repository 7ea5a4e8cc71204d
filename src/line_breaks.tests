import random
import ./loading { loaded }
import ./samples { raw, without_codes }
import ./stand_ins { drawn_record, edited, followers, one_of, spoiled }

const pairs: List<Str> = ["\r\n", "^\n"]

test "a record with a pair for each terminator loads what it would with lone line feeds" (
  seed: u16,
) {
  set_time_limit(120s)
  var rng = random.new(Int(seed))
  for _ in 0..10 {
    var record = edited(drawn_record(edit rng), edit rng)
    if rng.below(2) == 0 { record = spoiled(record, edit rng) }
    if rng.below(8) == 0 { record = without_codes(record) }
    if rng.below(4) == 0 { _ = record.pop() }
    after = raw(one_of(followers, edit rng))

    // The text has no line feed, so one in a field is a terminator's. That's never loaded.
    wanted = loaded(record.replace(raw("^"), "\n") + after).filter(found => not found.has('\n'))
    for pair in pairs {
      expect loaded(record.replace(raw("^"), raw(pair)) + after) == wanted
    }
  }
}
