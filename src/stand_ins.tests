import random
import ../salvager { accept }
import ./drawing {
  directory_end, drawn_record, edited, followers, one_of, place_in_fields, spoiled,
}
import ./loading { salvage, verdicts }
import ./samples { closed_by, raw, spliced }

// Those that MARC allows in a field are left out, and so are the terminators.
const controls = List.filled_by(0x1d, byte => u8.wrap(byte)).filter(byte => byte != 0x1b)

// Returns the texts that the field terminators mark out, without stray record terminators.
fn texts(record: [u8]) -> List<List<u8>> {
  pieces = record.split(0x1e).map(piece => piece.filter(byte => byte != 0x1d))
  pieces[1..pieces.size - 1]
}

test "a character that stands for every field terminator is never text, and no text moves" (
  seed: u16,
) {
  set_time_limit(120s)
  var rng = random.new(Int(seed))
  for stand_in in controls {
    record = edited(drawn_record(edit rng), edit rng)
    after = raw(one_of(followers, edit rng))
    if verdicts(closed_by(record, [stand_in]) + after)[0] is :repaired(repaired) {
      expect texts(repaired.record) == texts(record)
    }
  }
}

test "that holds too if the record is quarantined and then accepted" (seed: u16) {
  set_time_limit(120s)
  var rng = random.new(Int(seed))
  for stand_in in controls {
    var record = edited(drawn_record(edit rng), edit rng)
    if rng.below(2) == 0 { record = spoiled(record, edit rng) }
    after = raw(one_of(followers, edit rng))
    if accept(salvage(closed_by(record, [stand_in]) + after)[0]) is some(accepted) {
      expect texts(accepted.repair.record) == texts(record)
    }
  }
}

test "such a record gets the repair or the reason that it would with real terminators" (seed: u16) {
  set_time_limit(120s)
  var rng = random.new(Int(seed))
  for stand_in in controls {
    var record = edited(drawn_record(edit rng), edit rng)
    if rng.below(2) == 0 { record = spoiled(record, edit rng) }
    after = raw(one_of(followers, edit rng))
    verdict = verdicts(closed_by(record, [stand_in]) + after)[0]
    wanted = match verdicts(record + after)[0] {
      :sound => record
      :repaired(repaired) if texts(repaired.record) == texts(record) => repaired.record
      :repaired(_) => {
        expect verdict is :quarantined(_)
        continue
      }
      :quarantined(reason) => {
        expect verdict == :quarantined(reason)
        continue
      }
    }

    expect verdict is :repaired(repaired) and repaired.record == wanted
  }
}

// Returns each entry's length, in the order that the repaired record stores their fields.
fn declared_lengths(damaged: [u8], repaired: [u8]) -> List<Int?> {
  List
    .filled_by(directory_end(repaired) / 12 - 2, index => 24 + 12 * index)
    .sorted_by(entry => repaired[entry + 7..entry + 12])
    .map(entry => damaged[entry + 3..entry + 7].to_int())
}

test "with more or fewer, a field has its length, and only holds one if one closes it" (seed: u16) {
  set_time_limit(120s)
  var rng = random.new(Int(seed))
  for stand_in in controls {
    record = edited(drawn_record(edit rng), edit rng)
    at = place_in_fields(record, edit rng)

    // If only padding followed the extra one, the record would have just enough.
    if at >= record.size - 3 or record[record.size - 3] <= ' ' { continue }

    // One terminator is lost, or one byte of text becomes the same character.
    damaged =
      closed_by(spliced(record, at, 1, if record[at] == 0x1e { "" } else { "^" }), [stand_in])
    :repaired(repaired) = verdicts(damaged)[0] else continue
    lengths = declared_lengths(damaged, repaired.record)
    for place, text in texts(repaired.record) {
      characters = text.count(byte => byte is not 0x80..=0xbf)
      expect lengths[place] == text.size + 1 or lengths[place] == characters + 1
      expect not text.has(stand_in) or damaged.contains(text + [stand_in])
    }
  }
}
