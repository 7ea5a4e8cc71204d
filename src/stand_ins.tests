import random
import ../salvager { Salvager }
import ./judging { Finding, Verdict }
import ./samples { raw, spliced, stored_in }

// Those that MARC allows in a field are left out, and so are the terminators.
const controls = List.filled_by(0x1d, byte => u8.wrap(byte)).filter(byte => byte != 0x1b)

pub fn one_of<T: Copy>(choices: [T], edit rng: random.Rng) -> T { choices[rng.below(choices.size)] }

// Returns a record of up to five short fields in any order, counted in bytes or characters.
pub fn drawn_record(edit rng: random.Rng) -> List<u8> {
  var fields = List<Text>(), order = List<Int>()
  for index in 0..=rng.below(5) {
    var field: Text = one_of(["001", "005", "CAT", "24510$a", "650 0$a"], edit rng)
    for _ in 0..rng.below(7) { field.add(one_of(["a", "7", ".", " ", "é"], edit rng)) }
    fields.push(field)
    order.push(index)
  }

  if rng.below(3) == 0 { rng.shuffle(edit order) }
  stored_in(fields.map(field => field[..]), order, in_characters: rng.below(3) == 0)
}

fn directory_end(record: [u8]) -> Int { record.find_or_end(0x1e) }

// Returns the place of a byte between the directory's terminator and the record's.
fn place_in_fields(record: [u8], edit rng: random.Rng) -> Int {
  base = directory_end(record) + 1
  base + rng.below(record.size - 1 - base)
}

// Changes the size of some fields, and leaves the numbers and the terminators as they were.
pub fn edited(record: [u8], edit rng: random.Rng) -> List<u8> {
  var bytes = copy record
  for _ in 0..rng.below(4) {
    at = place_in_fields(bytes, edit rng)
    is_cut = bytes[at] != 0x1e and rng.below(2) == 0
    bytes = if is_cut { spliced(bytes, at, 1, "") } else { spliced(bytes, at, 0, "x") }
  }

  bytes
}

// Spoils a number, or adds a stray record terminator.
pub fn spoiled(record: [u8], edit rng: random.Rng) -> List<u8> {
  entry = 24 + 12 * rng.below(directory_end(record) / 12 - 2)
  if rng.below(6) == 0 {
    return spliced(record, place_in_fields(record, edit rng), 0, "]")
  }

  (at, width) = one_of([(0, 5), (12, 5), (entry + 3, 4), (entry + 7, 5)], edit rng)
  number = one_of([rng.below(99).zero_pad(width), " ".repeat(width), "?".repeat(width)], edit rng)
  spliced(record, at, width, number)
}

fn standing_in(record: [u8], stand_in: u8) -> List<u8> {
  record.map(byte => if byte == 0x1e { stand_in } else { byte })
}

// Returns the texts that the field terminators mark out, without stray record terminators.
fn texts(record: [u8]) -> List<List<u8>> {
  pieces = record.split(0x1e).map(piece => piece.filter(byte => byte != 0x1d))
  pieces[1..pieces.size - 1]
}

fn first_verdict(bytes: [u8]) -> Verdict { first_finding(bytes).verdict }

fn first_finding(bytes: [u8]) -> Finding {
  var reader = Salvager.new()
  reader.push(bytes) catch _ { panic("the export isn't finished") }
  reader.finish()
  reader.next() else panic("the export isn't empty")
}

// What may come between a record and the next one.
pub const followers: List<Str> = [
  "",
  "\n",
  "\r\n",
  "\u{0}\u{0}\u{0}",
  "^",
  "TAPE 7\n",
  "rest of^another^]",
]

test "a character that stands for every field terminator is never text, and no text moves" (
  seed: u16,
) {
  set_time_limit(120s)
  var rng = random.new(Int(seed))
  for stand_in in controls {
    record = edited(drawn_record(edit rng), edit rng)
    after = raw(one_of(followers, edit rng))
    if first_verdict(standing_in(record, stand_in) + after) is :repaired(repaired) {
      expect texts(repaired.record) == texts(record)
    }
  }
}

test "that holds too if the record is quarantined and then accepted" (seed: u16) {
  set_time_limit(120s)
  var rng = random.new(Int(seed))
  for stand_in in controls {
    var record = edited(drawn_record(edit rng), edit rng)
    if rng.below(2) == 0 { record = spoiled(record, edit rng) }
    after = raw(one_of(followers, edit rng))
    if salvager.accept(first_finding(standing_in(record, stand_in) + after)) is some(accepted) {
      expect texts(accepted.repair.record) == texts(record)
    }
  }
}

test "such a record gets the repair or the reason that it would with real terminators" (seed: u16) {
  set_time_limit(120s)
  var rng = random.new(Int(seed))
  for stand_in in controls {
    var record = edited(drawn_record(edit rng), edit rng)
    if rng.below(2) == 0 { record = spoiled(record, edit rng) }
    after = raw(one_of(followers, edit rng))
    verdict = first_verdict(standing_in(record, stand_in) + after)
    wanted = match first_verdict(record + after) {
      :sound => record
      :repaired(repaired) if texts(repaired.record) == texts(record) => repaired.record
      :repaired(_) => {
        expect verdict is :quarantined(_)
        continue
      }
      :quarantined(reason) => {
        expect verdict == :quarantined(reason)
        continue
      }
    }

    expect verdict is :repaired(repaired) and repaired.record == wanted
  }
}

// Returns each entry's length, in the order that the repaired record stores their fields.
fn declared_lengths(damaged: [u8], repaired: [u8]) -> List<Int?> {
  List
    .filled_by(directory_end(repaired) / 12 - 2, index => 24 + 12 * index)
    .sorted_by(entry => repaired[entry + 7..entry + 12])
    .map(entry => damaged[entry + 3..entry + 7].to_int())
}

test "with more or fewer, a field has its length, and only holds one if one closes it" (seed: u16) {
  set_time_limit(120s)
  var rng = random.new(Int(seed))
  for stand_in in controls {
    record = edited(drawn_record(edit rng), edit rng)
    at = place_in_fields(record, edit rng)

    // If only padding followed the extra one, the record would have just enough.
    if at >= record.size - 3 or record[record.size - 3] <= ' ' { continue }

    // One terminator is lost, or one byte of text becomes the same character.
    damaged =
      standing_in(spliced(record, at, 1, if record[at] == 0x1e { "" } else { "^" }), stand_in)
    :repaired(repaired) = first_verdict(damaged) else continue
    lengths = declared_lengths(damaged, repaired.record)
    for place, text in texts(repaired.record) {
      characters = text.count(byte => byte is not 0x80..=0xbf)
      expect lengths[place] == text.size + 1 or lengths[place] == characters + 1
      expect not text.has(stand_in) or damaged.contains(text + [stand_in])
    }
  }
}
