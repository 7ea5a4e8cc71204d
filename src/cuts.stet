// Proposes where one field may end, and weighs each proposal against the clues.
//
// The terminators alone may mark out a field. But a terminator is only supplied or overruled if the
// directory vouches for the size of each field that it touches.

import ./directory { Entry }
import ./framing
import ./marc { Number, field_terminator, is_terminator, record_terminator }
import ./measures { fit, has_its_length, is_continuation, is_vouched_for }
import ./weights

// A field's text ends at `end`, and whatever follows its terminator begins at `next`.
pub data Cut { end: Size, next: Size, misfit: Size }

// The cut lies in the stretch, from `start` on. Its misfit is at most that of two numbers, two
// missing terminators, and a stray for each byte, so the misfits of a record can be added up.
pub spec fn Cut.follows(self, stretch: [u8], start: Int) -> Bool {
  start <= @end <= @next <= stretch.size
    and @misfit <= 2 * weights.wrong_number + (2 + @end - start) * weights.wrong_terminator
}

// Returns the ways to get from the directory's last entry to the first field.
pub fn after_directory(stretch: [u8], end: Size) -> List<Cut> {
  require end <= stretch.size

  claim every cut in result { cut.follows(stretch, end) }

  cuts_at(stretch, end, is_closed(stretch, end, is_empty: false))
}

// Returns the ways to end the field that begins at `start`.
pub fn after_field(stretch: [u8], start: Size, entry: Entry) -> List<Cut> {
  require start <= stretch.size

  claim every cut in result {
    start <= cut.end <= cut.next <= stretch.size
      and cut.misfit <= 2 * weights.wrong_number + (1 + cut.end - start) * weights.wrong_terminator
  }

  opened = is_opened(stretch, start)
  var cuts = List<Cut>()
  for end in possible_ends(stretch, start, entry) {
    text = stretch[start..end]
    length = fit(entry.length, text)
    strays = text.count(is_terminator)
    closed = is_closed(stretch, end, text.is_empty())
    if not ((opened and closed and strays == 0) or is_vouched_for(entry, text)) { continue }

    // A supplied terminator has to be followed by something that looks like a field.
    if not opened and not entry.form.suits(text) { continue }

    // The room isn't enough to overrule a terminator, since it spans two fields if an entry was
    // lost.
    if text.has(field_terminator) and length != :exact { continue }

    // Nor may the length, unless it leads to another terminator. A series of such cuts would fit
    // almost any text.
    if strays > 0 and skip_terminators(stretch, end) == end { continue }

    misfit = length.misfit + fit(entry.room, text).misfit + strays * weights.wrong_terminator
    for cut in cuts_at(stretch, end, closed) {
      cuts.push(Cut { ..cut, misfit: cut.misfit + misfit })
    }
  }

  cuts
}

// Returns the ways to end the record with the field that begins at `start`. Each `next` is then the
// record's end.
pub fn after_last_field(stretch: [u8], start: Size, entry: Entry) -> List<Cut> {
  require start <= stretch.size

  claim every cut in result { cut.follows(stretch, start) }

  after_field(stretch, start, entry).filter_map(cut => {
    if not may_end_record(stretch, start, entry, cut) { return none }
    if terminators_around(stretch, cut.next).has(record_terminator) { return cut }
    Cut { ..cut, misfit: cut.misfit + weights.wrong_terminator }
  })
}

// A record may only end if what follows is known not to be more of it.
fn may_end_record(stretch: [u8], start: Size, entry: Entry, cut: Cut) -> Bool {
  require start <= cut.end <= cut.next <= stretch.size

  text = stretch[start..cut.end]
  closing = terminators_around(stretch, cut.next)
  rest = stretch[cut.next..]
  has_field_end = closing.has(field_terminator)
  has_record_end = closing.has(record_terminator)
  if rest.has(field_terminator) {
    return has_field_end and has_record_end and has_its_length(entry, text)
  }

  if has_record_end { return true }
  is_padded = rest.all(framing.is_padding)
  if has_field_end {
    return is_padded or (fit(entry.length, text) == :exact and fit(entry.room, text) == :exact)
  }

  // Padding after a record that was cut short mustn't be used to make up its length.
  is_padded and cut.next == cut.end and text.last() is some(last) and not framing.is_padding(last)
}

// Returns each place where some clue says that the text ends, once.
fn possible_ends(stretch: [u8], start: Size, entry: Entry) -> List<Size> {
  require start <= stretch.size

  claim every end in result { start <= end <= stretch.size }

  // Text that's longer than this can't be made a field, even if every other byte is a stray.
  rest = stretch[start..].first_items(2 * marc.max_field_length)
  sizes = [
    rest.find_where(is_terminator),
    rest.find(field_terminator),
    entry.length.map(length => length - 1),
    entry.room.map(room => room - 1),
    size_without(rest, entry.length, is_terminator),
    size_without(rest, entry.length, is_continuation),
    if is_closed(stretch, start, is_empty: true) { some(0) } else { none },
  ]

  var ends = List<Size>()
  for size in sizes {
    text = rest.slice(0, size else continue) else continue
    last = text.find_last_where(byte => not is_terminator(byte)) else -1
    ends.push_unique(start + last + 1)
  }

  ends
}

// Returns how many bytes hold the text of a field of that length, if some of them weren't counted.
fn size_without(bytes: [u8], length: Number?, is_uncounted: fn(u8) -> Bool) -> Int? {
  var left = (try length) - 1
  for at, byte in bytes {
    if is_uncounted(byte) { continue }
    if left <= 0 { return at }
    left -= 1
  }

  if left == 0 { bytes.size } else { none }
}

// Where there's no field terminator, it was either dropped or overwritten by another byte.
fn cuts_at(stretch: [u8], end: Size, closed: Bool) -> List<Cut> {
  require end <= stretch.size

  claim every cut in result {
    end == cut.end <= cut.next <= stretch.size and cut.misfit <= weights.wrong_terminator
  }

  next = skip_terminators(stretch, end)
  if closed { return [Cut { end, next, misfit: 0 }] }

  dropped = Cut { end, next, misfit: weights.wrong_terminator }
  if next > end or end == stretch.size or is_closed(stretch, end + 1, is_empty: false) {
    return [dropped]
  }

  [dropped, Cut { ..dropped, next: skip_terminators(stretch, end + 1) }]
}

fn is_opened(stretch: [u8], start: Size) -> Bool {
  require start <= stretch.size

  terminators_around(stretch, start).has(field_terminator)
}

// An empty field's terminator follows the one before it, so it takes two.
fn is_closed(stretch: [u8], end: Size, is_empty: Bool) -> Bool {
  require end <= stretch.size

  terminators_around(stretch, end).count(byte => byte == field_terminator)
    >= if is_empty { 2 } else { 1 }
}

pub fn terminators_around(stretch: [u8], at: Size) -> [u8] {
  require at <= stretch.size

  before = stretch[..at].find_last_where(byte => not is_terminator(byte)) else -1
  stretch[before + 1..skip_terminators(stretch, at)]
}

pub fn skip_terminators(stretch: [u8], from: Size) -> Size {
  require from <= stretch.size

  claim from <= result <= stretch.size

  count = stretch[from..].find_where(byte => not is_terminator(byte)) else return stretch.size
  from + count
}
