import ./repair { repair }
import ./samples { spliced, stored_in }

// Returns the record with one column of its directory blanked in each of the entries.
fn blanked(record: [u8], column: Column, entries: [Int]) -> List<u8> {
  var bytes = copy record
  for entry in entries {
    bytes = spliced(bytes, 24 + 12 * entry + column.start, column.width, " ".repeat(column.width))
  }

  bytes
}

table Column | start: Int | width: Int {
  lengths    | 3          | 4
  positions  | 7          | 5
}

const emily: List<Str> = ["1001 $aBrontë, Emily.", "24510$aPoems.", "650 0$aMoors"]

test "an author and a subject that have each other's lengths aren't taken for two hand edits" {
  damaged = blanked(stored_in(emily, [2, 1, 0], in_characters: true), :positions, [0, 1, 2])
  expect repair(damaged) fails :unsure_order
}

test "a control number and a title of one length aren't taken for two misshapen fields" {
  damaged = blanked(stored_in(["001ocm0123", "24510$aOde"], [1, 0]), :positions, [0, 1])
  expect repair(damaged) fails :unsure_order
}

test "one lost position doesn't silence those that say the fields are out of order" {
  fields: List<Str> = ["001a", "003DLC", "1001 $aBrontë, Emily.", "24510$aPoems."]
  damaged = blanked(stored_in(fields, [0, 1, 3, 2], in_characters: true), :positions, [1])
  expect repair(damaged) fails :unsure_order
}
