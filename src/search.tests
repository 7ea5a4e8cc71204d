import random
import ./samples { book, raw, swapped }

fn best(stretch: [u8]) -> Candidate? { best_reading(stretch, directory.layouts(stretch)[0]) }

fn texts(stretch: [u8]) -> List<List<u8>> {
  candidate = best(stretch) else return []
  candidate.reading.fields.map(field => copy stretch[field.start..field.end])
}

test "a dropped terminator and a stray one don't shift the fields between them" {
  damaged = swapped(swapped(book(), "0123^", "0123"), "Moby", "Mo^by")
  expect texts(damaged).map(text => text.replace(raw("^"), "")) == texts(book())
}

test "a terminator that has moved ties with the directory" {
  expect best(swapped(book(), "0123^850", "0123850^"))?.is_tied == true
  expect best(book())?.is_tied == false
}

test "a field too many or too few leaves no reading" {
  expect best(swapped(book(), "nyu^", "nyu^extra^")) is none
  expect best(swapped(book(), "ocm0123^", "")) is none
}

// Returns the misfit of every way to finish a path, by trying them all.
fn all_misfits(stretch: [u8], layout: Layout, placed: Size, cut: Cut) -> List<Int> {
  if placed == layout.entries.size { return [cut.misfit] }
  next_cuts(stretch, layout, placed, cut.next)
    .flat_map(next => all_misfits(stretch, layout, placed + 1, next))
    .map(misfit => misfit + cut.misfit)
}

test "the search finds the least misfit and every tie, in all small records" {
  set_time_limit(120s)
  size = each(7, 8, 9)
  entries = each(
    "001000200000002000200002003000200004",
    "001000300000002000100003003000200004",
    "001000200000002000300001003    00004",
  )

  // Each bit of the pattern says whether a byte is a terminator.
  for pattern in 0..512 {
    body = List.filled_by(9, bit => if (pattern >> bit) % 2 == 1 { u8(0x1e) } else { 'a' })
    stretch = concat(["00068nam a2200061 a 4500{entries}", body[..size], raw("]")])
    layout = directory.layouts(stretch).first_where(layout => layout.entries.size == 3)
      else panic("it has three entries")
    misfits = cuts.after_directory(stretch, 60)
      .flat_map(cut => all_misfits(stretch, layout, 0, cut))
      .map(misfit => misfit + layout.misfit)
    found = best_reading(stretch, layout)
    expect found?.misfit == misfits.min()
    if found is some(candidate) {
      expect candidate.is_tied == (misfits.count(misfit => misfit == candidate.misfit) > 1)
    }
  }
}

// Returns a record of that many short fields, in any order, with a few bytes of them changed.
fn tangled(edit rng: random.Rng, count: Size) -> List<u8> {
  fields = List.filled_by(count, _ => "001{"a".repeat(1 + rng.below(3))}")
  var order = List.filled_by(count, index => index)
  if rng.below(2) == 0 { rng.shuffle(edit order) }

  var bytes = samples.stored_in(fields, order)
  body = 24 + 12 * count
  for _ in 0..1 + rng.below(3) {
    at = body + rng.below(bytes.size - body - 1)
    match rng.below(5) {
      0 | 1 => bytes.swap(at, at + 1)
      2 => _ = bytes.remove(at)
      3 => bytes.insert(at, 0x1e)
      else => bytes[at] = 0x1d
    }
  }

  bytes
}

// The proof says that no tie is missed. This also shows that none is made up.
test "longer records tie just when two paths do, in each of their layouts" {
  set_time_limit(120s)
  count = each(4, 6, 9)
  var rng = random.new(count), ties = 0, wins = 0
  for _ in 0..200 {
    stretch = tangled(edit rng, count)
    for layout in directory.layouts(stretch) {
      misfits = cuts.after_directory(stretch, 24 + 12 * layout.entries.size)
        .flat_map(cut => all_misfits(stretch, layout, 0, cut))
        .map(misfit => misfit + layout.misfit)
      found = best_reading(stretch, layout)
      expect found?.misfit == misfits.min()
      candidate = found else continue
      expect candidate.is_tied == (misfits.count(misfit => misfit == candidate.misfit) > 1)
      if candidate.is_tied { ties += 1 } else { wins += 1 }
    }
  }

  expect ties >= 10 and wins >= 10
}
