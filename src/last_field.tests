import random
import ../salvager { accept }
import ./loading { salvage }
import ./samples { raw, stored_in }

const words: List<Str> = ["Moby", " ", "1851", ".", "études", "Война", "東京"]

// What a tape, a transfer or a program that closes each record may leave after a cut.
const endings: List<Str> = ["", "]", "\n", "\r\n", "]\r\n", "\u{0}", " ", "\u{1a}"]

test "no record is accepted once it's cut, whatever closed its fields and whatever follows" (
  seed: u16,
) {
  set_time_limit(120s)
  var rng = random.new(Int(seed))

  // The first field shows whether the record counts bytes or characters.
  var fields: List<Text> = ["1001 $aЧехов"]
  for _ in 0..=rng.below(3) {
    var field: Text = ["005x", "500  $a"][rng.below(2)]
    for _ in 0..rng.below(4) { field.add(words[rng.below(words.size)]) }
    fields.push(field)
  }

  order = List.filled_by(fields.size, index => index)
  record = stored_in(fields.map(field => field[..]), order, in_characters: rng.below(2) == 0)
  terminator = raw(["^", "^", "\n", "\r\n", "\u{0}"][rng.below(5)])
  last_start = record[..record.size - 2].find_last(0x1e) else panic("it has a directory")
  for size in last_start + 1..record.size - 2 {
    ending = raw(endings[rng.below(endings.size)]).repeat([1, 1, 5, 200][rng.below(4)])
    damaged = record[..size].replace(raw("^"), terminator) + ending
    for finding in salvage(damaged) { expect accept(finding) is none }
  }
}
