import random
import ../salvager { accept, propose }
import ./loading { loaded, salvage }
import ./samples { raw, stored_in }

const words: List<Str> = ["Moby", " ", "1851", ".", "études", "Война", "東京"]

const paddings: List<Str> = ["", "\n", "\r\n", "\u{0}", " ", "\u{1a}"]

test "no record is accepted once it's cut, whatever closed its fields and whatever follows" (
  seed: u16,
) {
  set_time_limit(120s)
  var rng = random.new(Int(seed))

  // The first field shows whether the record counts bytes or characters.
  var fields: List<Text> = ["1001 $aЧехов"]
  for _ in 0..=rng.below(3) {
    var field: Text = ["005x", "500  $a"][rng.below(2)]
    for _ in 0..rng.below(4) { field.add(words[rng.below(words.size)]) }
    fields.push(field)
  }

  var order = List.filled_by(fields.size, index => index)
  if rng.below(3) == 0 { rng.shuffle(edit order[1..]) }
  record = stored_in(fields.map(field => field[..]), order, in_characters: rng.below(2) == 0)
  terminator = raw(["^", "^", "\n", "\u{0}", "\r\n", "^\n"][rng.below(6)])
  for size in record.find_all_bytes(raw("^"))[1] + 1..record.size - 2 {
    padding = paddings[rng.below(paddings.size)].repeat([1, 1, 5, 200][rng.below(4)])
    ending = raw(["", "]"][rng.below(2)] + padding)
    damaged = record[..size].replace(raw("^"), terminator) + ending
    for finding in salvage(damaged) { expect accept(finding) is none }
  }
}

test "nor is one whose first proposal makes up a last field out of earlier ones" {
  (fields, ending) = each(
    (["1001 $aЧехов", "005xétudes", "005x"], "\n1 $aЧехов\nxétudes\n     "),
    (["1001 $aЧехов", "005x1851", "500  $aMoby"], "^1 $aЧехов^x1851^\r\n"),
  )

  stretch = stored_in(fields, [0, 1, 2], in_characters: true)[..60] + raw(ending)
  expect not propose(stretch).list.is_empty()
  expect loaded(stretch).is_empty()
}
