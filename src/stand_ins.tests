import random
import ../salvager { accept }
import ./drawing {
  directory_end, drawn_record, edited, followers, one_of, place_in_fields, spoiled,
}
import ./loading { only_repair, salvage, verdicts }
import ./rebuild { Changes }
import ./repair { Repair }
import ./samples {
  book, closed_by, moby, moby_edited, moby_head, raw, record_of, spliced, swapped, whale,
}

test "a line feed that closes a field isn't kept to make up for a lost period" {
  stale = raw("{moby_head}^67026020^1 $aMelville, Herman^10$aMoby Dick.^]")
  damaged = closed_by(stale, each("\n", "\u{0}"))
  expect only_repair(damaged) == Repair {
    record: raw(moby_edited),
    changes: Changes {
      record_length: true,
      base_address: false,
      field_lengths: 1,
      field_positions: 1,
      terminators: true,
    },
  }

  expect salvage(damaged).map(finding => finding.original) == [damaged]
}

test "control fields that are closed by line feeds aren't shifted to fit their lengths" {
  damaged = "00119nam a2200073 a 4500001000900000003000400009005001700013245001500030"
    + "~670260~D~19990101120000.0~10$aMoby Dick.~]"
  wanted = "00115nam a2200073 a 4500001000700000003000200007005001700009245001500026"
    + "^670260^D^19990101120000.0^10$aMoby Dick.^]"
  expect only_repair(raw(damaged)).record == raw(wanted)
}

test "a field that's closed by a line feed may have grown" {
  damaged = "{moby_head}~67026020~1 $aMelville, Herman.~10$aMoby Dick..~]"
  wanted = "00109nam a2200061 a 4500001000900000100002200009245001600031"
    + "^67026020^1 $aMelville, Herman.^10$aMoby Dick..^]"
  expect only_repair(raw(damaged)).record == raw(wanted)
}

test "a line feed after the last field's is padding" {
  damaged = "{moby_head}~67026020~1 $aMelville, Herman~10$aMoby Dick.~~"
  [:repaired(repaired), :quarantined(:padding), :sound] = verdicts(raw(damaged + moby))
    else panic("it should be a repaired record, padding and a sound record")
  expect repaired.record == raw(moby_edited)
}

test "line feeds don't hide that the directory describes other text" {
  damaged = "{moby_head}~67026020~1 $aMelville, H.~10$aMoby Dick; or, The whale.~]"
  expect verdicts(raw(damaged)) == [:quarantined(:different_text)]
}

test "a record with a line feed too many or too few is repaired by its lengths" {
  more = "{moby_head}~67026020~1 $aMelville,~Herman.~10$aMoby Dick.~]"
  fewer = "{moby_head}~67026020~1 $aMelville, Herman.10$aMoby Dick.~]"
  expect only_repair(raw(more)).record == swapped(raw(moby), ", ", ",\n")
  expect only_repair(raw(fewer)).record == raw(moby)
}

test "a record is quarantined if a length makes text of the line feed that closes a field" {
  damaged = "{moby_head}~67026020~1 $aMelville,~Herman~10$aMoby Dick.~]"
  expect verdicts(raw(damaged)) == [:quarantined(:terminator_or_text)]
}

test "line feeds aren't taken for terminators if the repair would then cut elsewhere" {
  damaged = "{moby_head}~670260201 $aMelville, Herman.~~10$aMoby Dick.~]"
  expect only_repair(raw(damaged.replace("~", "^"))).record == raw(moby)
  expect verdicts(raw(damaged)) == [:quarantined(:terminator_or_text)]
}

test "a line break after a record doesn't make up for a line feed that it has lost" {
  damaged = each(
    "~67026020~1 $aMelville, Herman.10$aMoby Dick.~]~",
    "~67026020~1 $aMelville, Herman.10$aMoby Dick.~]TAPE 7~",
    "~67026020~1 $aMelville, Herman.10$aMoby Dick.~~",
    "~67026020~1 $aMelville, Herman.~10$aMoby Dick.]~",
    "~67026020~1 $aMelville, Herman.~10$aMoby Dick.\r~",
  )

  [:repaired(repaired), :quarantined(_)] = verdicts(raw(moby_head + damaged))
    else panic("it should be a repaired record, and what follows it")
  expect repaired.record == raw(moby)
}

test "a stray record terminator doesn't make padding of the last field's line feed" {
  damaged = "{moby_head}~67026020~1 $aMelville, Herman~{each("]10$aMoby", "10$aMo]by")} Dick.~"
  expect only_repair(raw(damaged)).record == raw(moby_edited)
}

test "a last field may be empty or end in a tab, with no record terminator after its line feed" {
  whole = record_of(["001a", each("500", "500  $a\t")])
  expect verdicts(closed_by(whole[..whole.size - 1], "\n")) == verdicts(whole[..whole.size - 1])
}

test "with a line feed too many or too few, the positions alone don't vouch for a field" {
  damaged = each(
    "{moby_head}~67026020~1 $aMelville,~Herman.~10$aMoby Dick.~]",
    "{moby_head}~67026020~1 $aMelville, Herman.10$aMoby Dick.~]",
  )

  expect verdicts(swapped(raw(damaged), "1000022", "1000000"))
    == [:quarantined(:terminator_or_text)]
}

test "a record that has a field terminator may keep a line feed in a field that has lost its own" {
  damaged = "{moby_head}~67026020^1 $aMelville,~Herman.10$aMoby Dick.^]"
  expect only_repair(raw(damaged)).record == swapped(raw(moby), ", ", ",\n")
}

test "a record that would be sound with real terminators comes out, however odd it is" {
  whole = each(
    spliced(book(), 48, 1, "?"),
    spliced(spliced(book(), 5, 7, "0000000"), 20, 4, "    "),
    record_of(["001a", "500  $aIt was 00041nam a2200037 a 4500001000300000id"]),
  )

  changes = Changes {
    record_length: false,
    base_address: false,
    field_lengths: 0,
    field_positions: 0,
    terminators: true,
  }

  expect verdicts(closed_by(whole, "\n") + book())
    == [:repaired(Repair { record: whole, changes }), :sound]
}

test "an escape or a subfield delimiter in each terminator's place may be text" {
  expect verdicts(closed_by(raw(moby), each("\u{1b}", "\u{1f}")))
    == [:quarantined(:terminator_or_text)]
}

// Those that MARC allows in a field are left out, and so are the terminators.
const controls = List.filled_by(0x1d, byte => u8.wrap(byte)).filter(byte => byte != 0x1b)

// Returns the texts that the field terminators mark out, without stray record terminators.
fn texts(record: [u8]) -> List<List<u8>> {
  pieces = record.split(0x1e).map(piece => piece.filter(byte => byte != 0x1d))
  pieces[1..pieces.size - 1]
}

test "a character that stands for every field terminator is never text, and no text moves" (
  seed: u16,
) {
  set_time_limit(120s)
  var rng = random.new(Int(seed))
  for stand_in in controls {
    record = edited(drawn_record(edit rng), edit rng)
    after = raw(one_of(followers, edit rng))
    if verdicts(closed_by(record, [stand_in]) + after)[0] is :repaired(repaired) {
      expect texts(repaired.record) == texts(record)
    }
  }
}

test "in an accepted record, a stand-in for every terminator is never text, and no text moves" (
  seed: u16,
) {
  set_time_limit(120s)
  var rng = random.new(Int(seed))
  for stand_in in controls {
    var record = edited(drawn_record(edit rng), edit rng)
    if rng.below(2) == 0 { record = spoiled(record, edit rng) }
    after = raw(one_of(followers, edit rng))
    if accept(salvage(closed_by(record, [stand_in]) + after)[0]) is some(accepted) {
      expect texts(accepted.repair.record) == texts(record)
    }
  }
}

test "a record with stand-ins gets the repair or the reason that it would with real terminators" (
  seed: u16,
) {
  set_time_limit(120s)
  var rng = random.new(Int(seed))
  for stand_in in controls {
    var record = edited(drawn_record(edit rng), edit rng)
    if rng.below(2) == 0 { record = spoiled(record, edit rng) }
    after = raw(one_of(followers, edit rng))
    verdict = verdicts(closed_by(record, [stand_in]) + after)[0]
    wanted = match verdicts(record + after)[0] {
      :sound => record
      :repaired(repaired) if texts(repaired.record) == texts(record) => repaired.record
      :repaired(_) => {
        expect verdict is :quarantined(_)
        continue
      }
      :quarantined(reason) => {
        expect verdict == :quarantined(reason)
        continue
      }
    }

    expect verdict is :repaired(repaired) and repaired.record == wanted
  }
}

// Returns each entry's length, in the order that the repaired record stores their fields.
fn declared_lengths(damaged: [u8], repaired: [u8]) -> List<Int?> {
  List
    .filled_by(directory_end(repaired) / 12 - 2, index => 24 + 12 * index)
    .sorted_by(entry => repaired[entry + 7..entry + 12])
    .map(entry => damaged[entry + 3..entry + 7].to_int())
}

test "with too many stand-ins or too few, a field has its length, and holds one only if closed" (
  seed: u16,
) {
  set_time_limit(120s)
  var rng = random.new(Int(seed))
  for stand_in in controls {
    record = edited(drawn_record(edit rng), edit rng)
    at = place_in_fields(record, edit rng)

    // If only padding followed the extra one, the record would have just enough.
    if at >= record.size - 3 or record[record.size - 3] <= ' ' { continue }

    // One terminator is lost, or one byte of text becomes the same character.
    damaged =
      closed_by(spliced(record, at, 1, if record[at] == 0x1e { "" } else { "^" }), [stand_in])
    :repaired(repaired) = verdicts(damaged)[0] else continue
    lengths = declared_lengths(damaged, repaired.record)
    for place, text in texts(repaired.record) {
      characters = text.count(byte => byte is not 0x80..=0xbf)
      expect lengths[place] == text.size + 1 or lengths[place] == characters + 1
      expect not text.has(stand_in) or damaged.contains(text + [stand_in])
    }
  }
}
