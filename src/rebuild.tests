import ./samples { raw, record_of }

// Rebuilds a record that has a 001, a 245 and blank numbers. Each span is an entry, and where its
// text starts and ends in `body`.
fn rebuilt(body: Str, spans: [(Size, Size, Size)]) -> List<u8> {
  stretch = raw("     nam a22      a 4500001         245         {body}")
  fields = spans.map(((entry, start, end)) => Field { entry, start: 48 + start, end: 48 + end })
  rebuild(stretch, Reading { fields, size: stretch.size })
}

test "numbers and terminators are written to agree with the text" {
  ode = record_of(["001id1", "24510$aOde"])
  expect rebuilt("^id1^10$aOde^]", [(0, 1, 4), (1, 5, 12)]) == ode
  expect rebuilt("id110$aOde", [(0, 0, 3), (1, 3, 10)]) == ode
  expect rebuilt("^^id1\n10$aO]de]", [(0, 2, 5), (1, 6, 14)]) == ode
}

test "fields stay in the order that they were stored in" {
  expect rebuilt("^10$aOde^id1^]", [(1, 1, 8), (0, 9, 12)])
    == samples.stored_in(["001id1", "24510$aOde"], [1, 0])
}

test "control characters inside a field are kept" {
  expect rebuilt("^i\t1^10$aO\ne^]", [(0, 1, 4), (1, 5, 12)])
    == record_of(["001i\t1", "24510$aO\ne"])
}

test "a reading that would leave out text is refused" {
  body = each("#id1^10$aOde^]", "^id1 10$aOde^]", "^id1^10$aOde$]")
  expect rebuilt(body, [(0, 1, 4), (1, 5, 12)]) fails :terminator_or_text
}

test "a reading is refused if it leaves out a control character that's in no terminator's place" {
  expect rebuilt(each("^id\t^10$aOde^]", "^id^\t10$aOde^]", "^id\r\n10$aOde^]"), [
    (0, 1, 3),
    (1, 5, 12),
  ]) fails :terminator_or_text
  expect rebuilt("^id1^10$aOde\t^]", [(0, 1, 4), (1, 5, 12)]) fails :terminator_or_text
}

test "a field's length has to fit in four digits" {
  expect rebuilt("a".repeat(9999), [(0, 0, 1), (1, 1, 9999)]) succeeds
  expect rebuilt("a".repeat(9999), [(0, 0, 0), (1, 0, 9999)]) fails :too_long
}

test "the changes say which numbers were rewritten" {
  stale = raw("00061nam a2200049 a 4500001000300000245000800003^id1^10$aOde^]")
  expect changes(stale, record_of(["001id1", "24510$aOde"]), 2) == Changes {
    record_length: true,
    base_address: false,
    field_lengths: 1,
    field_positions: 1,
    terminators: false,
  }
}
