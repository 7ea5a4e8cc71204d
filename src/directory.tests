import ./samples { book, raw, spliced, swapped }

test "each entry has a length, and the room that the positions leave it" {
  [layout] = layouts(raw("00062nam a2200049 a 4500001????00000245000900004^id1^10$aOde^]"))
    else panic("one layout")
  expect layout.entries == [
    Entry { index: 0, form: :control, length: none, room: 4 },
    Entry { index: 1, form: :subfields, length: 9, room: 8 },
  ]
}

test "either the terminator or the base address can say where the directory ends" {
  expect entry_counts(book()) == [5]
  expect entry_counts(spliced(book(), 12, 5, each("     ", "00000", "00087", "00097", "99999")))
    == [5]
  expect entry_counts(swapped(book(), "^ocm", each("ocm", "]ocm", "\nocm"))) == [5]
}

test "where the terminator and the base address disagree on the directory's end, both are tried" {
  expect entry_counts(spliced(book(), 12, 5, "00073")) == [5, 4]
}

test "a directory with a spoiled tag, or a byte too few, can't be read" {
  expect layouts(spliced(book(), each(49, 50), 1, each("?", "^", ""))).is_empty()
  expect layouts(spliced(book(), 48, 1, each("?", ""))).is_empty()
}

// Only counting the fields can show that this is wrong.
test "a stray terminator between two entries looks like the directory's end" {
  expect entry_counts(spliced(book(), 48, 1, "^")) == [2]
}
