import ./samples { book, record_of, spliced }

test "a leader is recognized whatever its numbers say" {
  expect looks_like_record(spliced(spliced(book(), 0, 5, "?????"), 12, 5, "     "))
}

test "a leader may have lost any one of its fixed codes" {
  expect looks_like_record(spliced(book(), each(5, 10, 20), 2, "  "))
  expect not looks_like_record(spliced(spliced(book(), 10, 2, "  "), 20, 2, "  "))
}

test "nothing inside a record is taken for a leader" {
  quoting =
    record_of(["LDR00000nam a2200000 a 4500", "CAT  $a0123456789220123456745001234567890123456"])
  expect stretch_size(quoting + book()) == quoting.size
}

test "a base address that begins with 2 doesn't make a second leader, one byte on" {
  expect stretch_size(spliced(book(), 12, 5, "28770")) == book().size
}

test "text that happens to have a leader's codes isn't one" {
  expect not looks_like_record("the sea (a22 poems, 450 London 1922 history")
}

test "a tag in small letters, with a length of 22, isn't a leader" {
  record = record_of(["001a", "cat  $aCataloged in 1999", "24510$aOde", "500  $aA note"])
  expect stretch_size(record) == record.size
}

test "no directory is taken for a leader, whatever its tags and lengths spell" {
  tag = each("cat", "CAT", "9ab", "ab9", "a22", "22a", "2a2", "245")
  later_tag = each("450", "245", "024", "cat")
  for length in [2, 22, 122, 220, 2200, 2222] {
    for later_length in [45, 450, 4500, 5000] {
      record = record_of([
        "001a",
        "{tag}{"x".repeat(length - 1)}",
        "{later_tag}{"x".repeat(later_length - 1)}",
        "500a",
        "650a",
      ])

      expect not any at in 1..84 { looks_like_record(record[at..]) }
    }
  }
}

test "a leader may have digits among its codes, as UNIMARC's does" {
  expect looks_like_record(
    spliced(spliced(book(), 8, 2, each("0 ", "2a")), 17, 3, each("1  ", "7ia"))
  )
}
