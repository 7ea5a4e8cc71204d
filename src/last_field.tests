import random
import ../salvager { accept, propose }
import ./drawing { author_and_notes }
import ./loading { loaded, salvage }
import ./samples { closed_by, raw, stored_in }

const words: List<Str> = ["Moby", " ", "1851", ".", "études", "Война", "東京"]

const paddings: List<Str> = ["", "\n", "\r\n", "\u{0}", " ", "\u{1a}"]

test "no record is accepted once it's cut, whatever closed its fields and whatever follows" (
  seed: u16,
) {
  set_time_limit(120s)
  var rng = random.new(Int(seed))
  fields = author_and_notes(words, 0, edit rng)
  var order = List.filled_by(fields.size, index => index)
  if rng.below(3) == 0 { rng.shuffle(edit order[1..]) }
  record = stored_in(fields, order, in_characters: rng.below(2) == 0)
  terminator = raw(["^", "^", "\n", "\u{0}", "\r\n", "^\n"][rng.below(6)])
  for size in record.find_all_bytes(raw("^"))[1] + 1..record.size - 2 {
    padding = paddings[rng.below(paddings.size)].repeat([1, 1, 5, 200][rng.below(4)])
    ending = raw(["", "]"][rng.below(2)] + padding)
    damaged = closed_by(record[..size], terminator) + ending
    for finding in salvage(damaged) { expect accept(finding) is none }
  }
}

test "nor is one whose first proposal makes up a last field out of earlier ones" {
  (second, third, ending) = each(
    ("005xétudes", "005x", "\n1 $aЧехов\nxétudes\n     "),
    ("005x1851", "500  $aMoby", "^1 $aЧехов^x1851^\r\n"),
  )

  whole = stored_in(["1001 $aЧехов", second, third], [0, 1, 2], in_characters: true)
  stretch = whole[..60] + raw(ending)
  expect not propose(stretch).list.is_empty()
  expect loaded(stretch).is_empty()
}
