import random
import ./loading { ruling_of }
import ./rebuild { Changes }
import ./samples { moby, moby_head, raw, record_of, spliced, stored_in, whale, whale_mended }

fn ruled(stretch: Str, line: Str) -> Ruled { apply(raw(stretch), ruling_of(line)) }

test "each entry gets its range's bytes, less terminators" {
  changes = Changes {
    record_length: true,
    base_address: false,
    field_lengths: 2,
    field_positions: 1,
    terminators: false,
  }

  line = each("118 61+8 70+16 87+29", "118 61+9 70+17 87+30", "118 60+9 69+17 86+32")
  expect ruled(whale, line)
    == Ruled { repair: Repair { record: raw(whale_mended), changes }, rest: none }
}

test "fields are stored in the order of their starts" {
  blank = "00068nam a2200049 a 4500650000000000651000000000^ 0$aJapan^ 0$aSea^]"
  expect ruled(blank, "68 59+7 49+9").repair.record
    == raw("00068nam a2200049 a 4500650000800010651001000000^ 0$aJapan^ 0$aSea^]")
}

test "an empty range may stand at either end of another, but not inside it" {
  short = "{moby_head}^id"
  fields: List<Text> = ["001id", "100", "245"]
  expect ruled(short, "63 61+2 61+0 61+0").repair.record == stored_in(fields, [1, 2, 0])
  expect ruled(short, "63 61+2 63+0 60+0").repair.record == stored_in(fields, [2, 0, 1])
  expect ruled(short, "63 61+2 62+0 63+0") fails :out_of_place
}

test "control characters are dropped outside the ranges, and kept inside them" {
  expect ruled("{moby_head}\r\nid\t^\u{0}a\tb\r\n\r\nc]", "76 62+2 67+3 74+1").repair.record
    == record_of(["001id", "100a\tb", "245c"])
}

test "bytes past those covered come back quarantined" {
  (rest, reason) = each(
    ("TAPE 7", Reason.no_leader),
    ("\u{1}", Reason.no_leader),
    (whale[..], Reason.no_leader),
    ("\r\n ]", Reason.padding),
  )

  expect ruled(whale + rest, "118 61+8 70+16 87+29").rest == Rest { original: raw(rest), reason }
}

test "no ruling is taken on a stretch that a sound record begins in" {
  expect ruled(moby, each("108 61+8 70+21 92+14", "999 0+1")) fails :sound_record
  expect ruled(whale + moby, "118 61+8 70+16 87+29") fails :sound_record
}

test "a ruling needs a range for each entry of a directory that can be read" {
  expect ruled(
    whale,
    each("118 61+8 70+16", "118 61+8 70+16 87+9 96+20", "118", "999 0+1"),
  ) fails :wrong_count
  expect ruled(whale.replace("245", "2?5"), "118 61+8 70+16 87+29") fails :wrong_count
}

test "stand-ins show where the directory ends, as they do for a repair" {
  damaged = spliced(raw(whale.replace("^", "\n")), 12, 5, "     ")
  expect apply(damaged, ruling_of("118 61+8 70+16 87+29")).repair.record == raw(whale_mended)
}

test "ranges lie apart, in the covered bytes after the directory" {
  line = each(
    "119 61+8 70+16 87+29",
    "118 61+8 70+18 87+29",
    "118 59+10 70+16 87+29",
    "115 61+8 70+16 87+29",
    "118 61+8 61+8 87+29",
    "118 61+8 70+-1 87+29",
    "-1 61+8 70+16 87+29",
    "118 61+8 70+16 87+{Int.max_value()}",
    "118 61+8 70+16 {Int.min_value()}+29",
  )

  expect ruled(whale, line) fails :out_of_place
}

test "no covered text may be left out, be it a blank, a subfield delimiter or an escape" {
  expect ruled(whale, "118 61+8 70+15 87+29") fails :text_left_out
  expect ruled(whale + each(" ", "$", "\u{1b}"), "119 61+8 70+16 87+29") fails :text_left_out
}

test "a ruled field has to fit its four digits, which is asked last" {
  long = "{moby_head}^{"1".repeat(9999)}^a^b^]"
  expect ruled(long, "10066 61+9999 10061+1 10063+1") fails :too_long
  expect ruled(long, "10066 61+9999 10061+1 10063+0") fails :text_left_out
  expect ruled(long, "10066 61+9998 10059+3 10063+1") succeeds
}

test "a ruled record has to fit its five digits" {
  head = "00000nam a2200157 a 4500{"500000000000".repeat(11)}^"
  ranges = List.filled_by(10, i => "{157 + 9000 * i}+9000").join(" ")
  stretch = head + "a".repeat(99_831)
  expect ruled(stretch, "99987 {ranges} 90157+9830").repair.record.size == 99_999
  expect ruled(stretch, "99988 {ranges} 90157+9831") fails :too_long
}

type Outcome = record(List<u8>) | refused(Refusal)

fn outcome(stretch: Str, ruling: Ruling) -> Outcome {
  :record(apply(raw(stretch), ruling).repair.record catch refusal { return :refused(refusal) })
}

// A slow model of what a ruling gives, for a short stretch that has `moby_head` and no sound
// record.
fn modeled(stretch: Str, ruling: Ruling) -> Outcome {
  ranges = ruling.ranges
  if ruling.covered > stretch.size { return :refused(:out_of_place) }
  for i, a in ranges {
    overlaps = ranges[..i].any(b => a.start < b.start + b.size and b.start < a.start + a.size)
    if overlaps or a.start < 60 or a.start + a.size > ruling.covered {
      return :refused(:out_of_place)
    }
  }

  for at in 60..ruling.covered {
    is_given = ranges.any(range => range.start <= at < range.start + range.size)
    if not is_given and stretch[at] is not '^' | ']' | '\n' { return :refused(:text_left_out) }
  }

  fields = List.filled_by(3, i => {
    text = stretch[ranges[i].start..ranges[i].start + ranges[i].size]
    ["001", "100", "245"][i] + text.replace("^", "").replace("]", "")
  })

  order = [0, 1, 2].sorted_by(i => (ranges[i].start, ranges[i].size))
  :record(stored_in(fields, order))
}

test "drawn rulings give the record or the refusal that a plain model does" {
  set_time_limit(120s)
  var rng = random.new(7), records = 0
  for _ in 0..20_000 {
    body = List.filled_by(6, _ => ["a", "b", "$", "^", "^", "]", "\n", "\n"][rng.below(8)])
    stretch = "{moby_head}^{body.join("")}"
    ranges = List.filled_by(3, _ => Range { start: 59 + rng.below(8), size: rng.below(4) })
    ruling = Ruling { covered: 64 + rng.below(5), ranges }
    found = outcome(stretch, ruling)
    expect found == modeled(stretch, ruling)
    if found is :record(_) { records += 1 }
  }

  expect records >= 500
}
