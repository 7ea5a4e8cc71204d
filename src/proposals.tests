import random
import ./cuts { Cut }
import ./directory { Layout }
import ./loading { ruling_of }
import ./rebuild { Field }
import ./samples {
  moby, moby_head, raw, record_of, sharing_terminator, stored_in, swapped, whale, whale_mended,
}
import ./search

fn proposed(stretch: Str) -> List<Proposal> { propose(raw(stretch)).list }

fn proposal(line: Str, record: Str) -> Proposal {
  Proposal { ruling: ruling_of(line), record: raw(record) }
}

test "the plain reading cuts at line breaks, and stops at the first record terminator" {
  damaged = "{moby_head}\r\n67026020\r\n1 $aMelville, Herman.\r\n10$aMoby Dick.\r\n]"
  expect proposed(damaged + each("", "TAPE 7", "more^]"))
    == [proposal("112 62+8 72+21 95+14", moby)]
}

test "with no record terminator, the plain reading covers the stretch and keeps other controls" {
  expect proposed("{moby_head}a\t^\n\r^\u{0}\nc") == [
    Proposal {
      ruling: ruling_of("69 60+2 66+1 68+1"),
      record: record_of(["001a\t", "100\u{0}", "245c"]),
    },
  ]
}

test "there's no plain reading without one piece for each entry" {
  expect proposed(each(moby[..80], "{moby_head}^a^b^c^d^]", "{moby_head}^a^b]c^]")).is_empty()
}

test "no ruling is proposed that would be refused" {
  expect proposed(each(moby, "{moby_head}^{"1".repeat(9999)}^a^b^]")).is_empty()
}

test "padding and junk have no proposal" {
  expect proposed(each("", "\r\n", "{" ".repeat(36)}^ ^]", "TAPE 7")).is_empty()
}

test "a run of text ends at any control character but an escape or a subfield delimiter" {
  expect text_runs(raw(moby[..80])) == ruling_of("80 0+60 61+8 70+10").ranges
  expect text_runs(raw("^]a$\u{1b} é\t\r\nb\u{0}")) == ruling_of("13 2+6 11+1").ranges
  expect text_runs([]).is_empty()
}

test "the repair that fits best is proposed despite a doubt, and only once" {
  expect repair.repair(raw(whale)) fails :different_text
  expect propose(raw(whale + each("", "TAPE 7")))
    == Proposals { list: [proposal("118 61+8 70+16 87+29", whale_mended)], has_more: false }
}

test "the best fit is proposed for a record with stand-ins that may have been cut short" {
  wanted = "00102nam a2200061 a 4500001000900000100002200009245000900031"
    + "^67026020^1 $aMelville, Herman.^10$aMoby^]"
  damaged = "{moby_head}^67026020^1 $aMelville, Herman.^10$aMoby^"
  expect proposed(damaged.replace("^", each("\n", "\u{0}")))
    == [proposal("101 61+8 70+21 92+8", wanted)]
}

const moved = "{moby_head}^670260201^ $aMelville, Herman.^10$aMoby Dick.^]"

const moved_mended = "00108nam a2200061 a 4500001001000000100002100010245001500031"
  + "^670260201^ $aMelville, Herman.^10$aMoby Dick.^]"

test "both repairs of a tie are proposed" {
  found = propose(raw(moved))
  expect found.list.sorted_by(proposal => proposal.ruling.ranges[0].size)
    == [proposal("108 61+8 69+22 92+14", moby), proposal("108 61+9 71+20 92+14", moved_mended)]
  expect not found.has_more
}

test "both repairs of a tie are proposed if the last terminator is shared" {
  expect propose(sharing_terminator(raw(moved))).list.map(proposal => proposal.record).sorted()
    == [raw(moby), raw(moved_mended)]
}

test "two orders that tie are both proposed" {
  body = "^ 0$aSea^ 0$aJapan^]"
  expect proposed("00068nam a2200049 a 45006500010     6510008     {body}") == [
    proposal("68 49+7 57+9", "00068nam a2200049 a 4500650000800000651001000008{body}"),
    proposal("68 57+9 49+7", "00068nam a2200049 a 4500650001000008651000800000{body}"),
  ]
}

test "the plain reading comes after the best fit, if it's another record" {
  shuffled = stored_in(["001a", "650 0$aSea", "651 0$aZurich"], [0, 2, 1])
  expect propose(shuffled[..shuffled.size - 1]).list.map(proposal => proposal.record)
    == [shuffled, record_of(["001a", "650 0$aZurich", "651 0$aSea"])]
}

test "a best fit that would overwrite text is left out" {
  expect propose(swapped(raw(moby), "20^1", "20#1")).list.is_empty()
}

// Returns a record with that many terminators that have moved, each of which makes a tie.
fn with_ties(count: Size) -> List<u8> {
  fields: List<Text> = ["00167026020", "1001 $aMelville, Herman."]
  record_of(fields.repeat(count) + ["24510$aOde"]).replace(raw("20^1"), raw("201^"))
}

test "eight ties are given at most" {
  expect propose(with_ties(3)) is Proposals { list, has_more: false } and list.size == 8

  // The plain reading is one of the ties, and is added unless it's among the eight.
  damaged = with_ties(each(4, 200))
  found = propose(damaged)
  plain = plain_reading(damaged) else panic("it has a piece for each entry")
  is_listed = found.list[..8].any(proposal => proposal.ruling == plain)
  expect found.has_more
  expect found.list[8..].map(proposal => proposal.ruling) == if is_listed { [] } else { [plain] }
}

test "a record with too many repairs to compare still has its plain reading" {
  uniform = record_of(List<Text>.filled(300, "009aaa"))
  damaged = uniform.replace(raw("a^"), "a\r\n")
  expect repair.repair(damaged) fails :too_tangled
  expect propose(damaged).list.map(proposal => proposal.record) == [uniform]
}

// Returns every way to finish a reading, with its misfit, by trying them all.
fn all_readings(stretch: [u8], layout: Layout, fields: [Field], cut: Cut) -> List<(Int, Reading)> {
  if fields.size == layout.entries.size {
    return [(cut.misfit, Reading { fields, size: cut.next })]
  }

  search.next_cuts(stretch, layout, fields.size, cut.next).flat_map(next => {
    field = Field { entry: layout.entries[fields.size].index, start: cut.next, end: next.end }
    all_readings(stretch, layout, fields + [field], next)
      .map(((misfit, reading)) => (misfit + cut.misfit, reading))
  })
}

// Returns the records of all the best readings that aren't refused as rulings.
fn best_records(stretch: [u8]) -> Set<List<u8>> {
  weighed = directory.layouts(stretch).flat_map(layout => {
    cuts.after_directory(stretch, 24 + 12 * layout.entries.size)
      .flat_map(cut => all_readings(stretch, layout, [], cut))
      .map(((misfit, reading)) => (misfit + layout.misfit, reading))
  })

  least = weighed.map(pair => pair.0).min()
  var records = Set<List<u8>>()
  for (misfit, reading) in weighed {
    if misfit != least { continue }
    records.add(rulings.apply(stretch, ruling_for(reading)).repair.record catch _ { continue })
  }

  records
}

// Returns a record of short fields, many of whose terminators have moved, gone or been overwritten.
fn with_moved_terminators(edit rng: random.Rng, count: Size, filler: Str) -> List<u8> {
  fields = List.filled_by(count, _ => "001{filler.repeat(1 + rng.below(3))}")
  var order = List.filled_by(count, index => index)
  if rng.below(3) == 0 { rng.shuffle(edit order) }

  var bytes = stored_in(fields, order)
  for place, at in reverse bytes[..bytes.size - 2].find_all_bytes(raw("^")) {
    // Damage makes the most ties if it spares its neighbors.
    if place % 2 == 0 and rng.below(8) > 0 { continue }
    match rng.below(12) {
      0..=8 => bytes.swap(at, at + 1)
      9 => _ = bytes.remove(at)
      10 => bytes[at] = filler[0]
      else => {}
    }
  }

  bytes
}

test "the ties that are proposed are those that trying every reading finds" {
  set_time_limit(120s)
  filler = each("a", "\t")
  var rng = random.new(3), tied = 0, crowded = 0
  for _ in 0..300 {
    stretch = with_moved_terminators(edit rng, 2 + rng.below(11), filler)
    wanted = best_records(stretch)
    found = propose(stretch)
    records = found.list.map(proposal => proposal.record)
    shown = min(wanted.size, 8)
    expect found.has_more == (wanted.size > 8)
    expect shown <= records.size <= shown + 1 and Set.of(records).size == records.size
    expect records[..shown].all(record => wanted.has(record))
    expect found.list[shown..].all(proposal => proposal.ruling == plain_reading(stretch))
    expect wanted.size <= 1 or repair.is_tie(prepare(stretch))
    if wanted.size > 1 { tied += 1 }
    if wanted.size > 8 { crowded += 1 }
  }

  expect tied >= 50 and crowded >= 5
}
