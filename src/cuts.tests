import ./samples { raw }

fn entry(length: Int?, room: Int?) -> Entry { Entry { index: 0, form: :control, length, room } }

// Each of these gives the (end, next, misfit) of each cut, for a field that begins at byte 1.
fn middle(text: Str, length: Int?, room: Int?) -> List<(Int, Int, Int)> {
  after_field(raw(text), 1, entry(length, room)).map(plain)
}

fn last(text: Str, length: Int?, room: Int?) -> List<(Int, Int, Int)> {
  after_last_field(raw(text), 1, entry(length, room)).map(plain)
}

fn plain(cut: Cut) -> (Int, Int, Int) { (cut.end, cut.next, cut.misfit) }

test middle {
  "^abc^def^", 4, 4       => [(4, 5, 0)]
  "^abc^def^", none, none => [(4, 5, 4)]
  "^abc^^def^", 4, 4      => [(4, 6, 0)]
  "^abcdef^", 4, 4        => [(7, 8, 4), (4, 4, 4), (4, 5, 4)]
  "^abc]def^", 4, 4       => [(4, 5, 4)]
  "^a^bc^def^", 4, 4      => [(2, 3, 4), (5, 6, 4)]
  "^abc^def^", 4, 8       => [(4, 5, 2)]
  "^é^def^", 2, 2         => [(3, 4, 2), (2, 2, 4)]
  "xabc^def^", 9, 9       => []
}

test last {
  "^abc^]", 4, 4          => [(4, 6, 0)]
  "^abc]", 4, 4           => [(4, 5, 4)]
  "^abc^\r\n", none, none => [(4, 5, 8)]
  "^abc\n", 4, 4          => [(4, 4, 8)]
  "^abc^junk", 4, 4       => [(4, 5, 4)]
  "^abc^def^]", 4, 8      => []
  "^ab", 4, 4             => []
  "^ab    ", 4, 4         => []
}

test "the directory's own terminator may be there, dropped or overwritten" {
  expect after_directory(raw("0^abc^"), 1).map(plain) == [(1, 2, 0)]
  expect after_directory(raw("0\nabc^"), 1).map(plain) == [(1, 1, 4), (1, 2, 4)]
}
