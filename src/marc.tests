import ./samples { book, book_fields, raw, record_of, spliced, stored_in }

test "a record that was counted by hand is sound" {
  record = raw("00062nam a2200049 a 4500001000400000245000800004^id1^10$aOde^]")
  expect is_sound(record)
  expect record == record_of(["001id1", "24510$aOde"])
}

test "fields may be absent, empty, or stored out of order" {
  expect is_sound(record_of([]))
  expect is_sound(record_of(["001", "245"]))
  expect is_sound(stored_in(book_fields, [4, 0, 2, 1, 3]))
}

test "no digit of a length or a position can change" {
  for at in 0..84 {
    is_number = at < 5 or 12 <= at < 17 or (at >= 24 and at % 12 >= 3)
    for digit in "0123456789 +".chars {
      changed = spliced(book(), at, 1, "{digit}")
      expect is_sound(changed) == (not is_number or changed == book())
    }
  }
}

test "no terminator can be added, removed or exchanged" {
  terminator = each("^", "]")
  for at in 0..book().size {
    changed = spliced(book(), at, 1, terminator)
    expect is_sound(changed) == (changed == book())
    if book()[at] is 0x1d | 0x1e { expect not is_sound(spliced(book(), at, 1, " ")) }
  }
}

test "each field needs exactly one entry" {
  expect not is_sound(raw("00058nam a2200049 a 4500001000400000003000400000^id1^id2^]"))
  expect not is_sound(raw("00046nam a2200037 a 4500001000400000^id1^id2^]"))
  expect not is_sound(raw("00054nam a2200049 a 4500001000400000003000000004^id1^]"))
}

test "a sound record is measured whatever follows it, but only once it's whole" {
  expect sound_size(book() + raw("more")) == book().size
  for size in 0..book().size { expect sound_size(book()[..size]) is none }
}
