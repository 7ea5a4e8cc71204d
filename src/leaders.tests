import random
import ./drawing { author_and_notes, one_of }
import ./loading { loaded, verdicts }
import ./samples { closed_by, moby, raw, sharing_terminator, spliced, stored_in, whale }

// None has a digit, since a text that ends in the very digits that were lost leaves no trace.
const words: List<Str> = ["the red", " ", "whale", ".", "études", "Война и мир", "東京"]

test "wherever a lost block begins, no record is loaded with text for the start of its leader" (
  seed: u16,
) {
  set_time_limit(120s)
  var rng = random.new(Int(seed))
  fields = author_and_notes(words, 1, edit rng)
  order = List.filled_by(fields.size, index => index)
  first = stored_in(fields, order, in_characters: rng.below(2) == 0)

  // One of these is only loaded by --accept.
  second = one_of([raw(moby), raw(whale), sharing_terminator(raw(moby))], edit rng)
  terminator = raw(one_of(["^", "^", "\n", "\r\n"], edit rng))
  text_start = first.find_all_bytes(raw("^"))[1] + 1
  for _ in 0..5 {
    var kept = copy first[..text_start + rng.below(first.size - 1 - text_start)]

    // The first record may have a stray in its first field, or have lost its own leader too.
    if rng.below(6) == 0 { kept = spliced(kept, text_start - 5, 0, "]") }
    if rng.below(6) == 0 { kept = spliced(kept, 0, 30, "") }
    damaged = closed_by(kept + second[1 + rng.below(9)..], terminator)

    // README.md names this coincidence: what's left of the first record passes for all of it.
    if verdicts(damaged)[0] is :repaired(_) { continue }
    expect not loaded(damaged).any(record => record[24..].starts_with("0010009"))
  }
}
