import ./rulings { ruling_of }
import ./samples { moby, moby_head, raw, record_of }

fn proposed(stretch: Str) -> List<Proposal> { propose(raw(stretch)).list }

fn proposal(line: Str, record: Str) -> Proposal {
  Proposal { ruling: ruling_of(line), record: raw(record) }
}

test "the plain reading cuts at line breaks, and stops at the first record terminator" {
  damaged = "{moby_head}\r\n67026020\r\n1 $aMelville, Herman.\r\n10$aMoby Dick.\r\n]"
  expect proposed(damaged + each("", "TAPE 7", "more^]"))
    == [proposal("112 62+8 72+21 95+14", moby)]
}

test "with no record terminator it covers the stretch, and other control characters are kept" {
  expect proposed("{moby_head}a\t^\n\r^\u{0}\nc") == [
    Proposal {
      ruling: ruling_of("69 60+2 66+1 68+1"),
      record: record_of(["001a\t", "100\u{0}", "245c"]),
    },
  ]
}

test "there's none without one piece for each entry" {
  expect proposed(each(moby[..80], "{moby_head}^a^b^c^d^]", "{moby_head}^a^b]c^]")).is_empty()
}

test "there's none that would be refused" {
  expect proposed(each(moby, "{moby_head}^{"1".repeat(9999)}^a^b^]")).is_empty()
}

test "padding and junk have no proposal" {
  expect proposed(each("", "\r\n", "{" ".repeat(36)}^ ^]", "TAPE 7")).is_empty()
}
