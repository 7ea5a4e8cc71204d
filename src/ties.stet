// Lists the readings of one layout that fit as well as its best.
//
// A record can have millions of them, so only a few ways are kept to each byte that a field may
// begin at. Those that would be refused, or that repeat another, are dropped first, or they could
// crowd out the rest. None costs more than the best, so this goes nowhere that the search didn't.

import ./cuts { Cut }
import ./directory { Layout }
import ./marc { Number, entry_at, is_terminator }
import ./rebuild { Field, Reading }
import ./search { Candidate }

// A way to cut the directory and some fields. The last of those runs from `start` to `cut`.
data Way {
  start: Size,
  cut: Cut,
  // The index of the kept way that has one field fewer. It's 0 if this has none.
  parent: Size,
  // How much misfit is left for the remaining fields.
  allowance: Size,
  // The size of a record with just these fields.
  size: Number,
}

// The way lies in the clues, and its parent is among that many kept ways.
spec fn Way.is_linked(self, clues: [u8], kept: Int) -> Bool {
  @start <= @cut.end <= @cut.next <= clues.size and @parent < kept
}

spec fn are_linked(ways: [Way], clues: [u8], kept: Int) -> Bool {
  every way in ways { way.is_linked(clues, kept) }
}

// Returns up to `most` of the readings with the candidate's layout and misfit. None of them leaves
// out text or is too long, and no two have the same fields.
pub fn readings(clues: [u8], best: Candidate, most: Size) -> List<Reading> {
  require entry_at(best.layout.entries.size) <= clues.size and best.layout.misfit <= best.misfit

  layout = best.layout
  count = layout.entries.size

  // The ways from `first` on have placed the most fields.
  var kept = first_ways(clues, best), first = 0
  for placed in 0..count {
    invariant are_linked(kept, clues, kept.size) and 0 <= first <= kept.size

    ways = next_ways(clues, layout, placed, kept, first)
    first = kept.size
    for _, rivals in ways.group_by(way => if placed + 1 < count { way.cut.next } else { 0 }) {
      kept.append(thinned(clues, kept, rivals, placed + 1, most))
    }
  }

  kept[first..].map(way => reading_of(kept, way, layout))
}

fn first_ways(clues: [u8], best: Candidate) -> List<Way> {
  require entry_at(best.layout.entries.size) <= clues.size and best.layout.misfit <= best.misfit

  claim are_linked(result, clues, 1)

  end = entry_at(best.layout.entries.size)
  cuts.after_directory(clues, end).filter_map(cut => {
    if drops_text(clues, cut) { return none }
    allowance = try Size.of(best.misfit - best.layout.misfit - cut.misfit)
    Way { start: end, cut, parent: 0, allowance, size: try Number.of(end + 2) }
  })
}

// Returns each way to add a field to one of the kept ways, from `first` on.
fn next_ways(clues: [u8], layout: Layout, placed: Size, kept: [Way], first: Size) -> List<Way> {
  require placed < layout.entries.size
  proved require are_linked(kept, clues, kept.size)

  claim are_linked(result, clues, kept.size)

  var ways = List<Way>(), proposed = List<Cut>()
  for parent in first..kept.size {
    invariant are_linked(ways, clues, kept.size)
    invariant parent == first
      or every cut in proposed { cut.follows(clues, kept[parent - 1].cut.next) }

    before = kept[parent]
    start = before.cut.next
    if parent == first or start != kept[parent - 1].cut.next {
      proposed = search.next_cuts(clues, layout, placed, start)
    }

    for cut in proposed {
      allowance = Size.of(before.allowance - cut.misfit) else continue
      length = content(clues, start, cut).size + 1
      if length > marc.max_field_length or drops_text(clues, cut) { continue }
      size = Number.of(before.size + length) else continue
      ways.push(Way { start, cut, parent, allowance, size })
    }
  }

  ways
}

fn drops_text(clues: [u8], cut: Cut) -> Bool {
  require cut.end <= cut.next <= clues.size

  clues[cut.end..cut.next].any(marc.is_text)
}

fn content(clues: [u8], start: Size, cut: Cut) -> List<u8> {
  require start <= cut.end <= clues.size

  clues[start..cut.end].filter(byte => not is_terminator(byte))
}

// Of ways that have the same future, returns the cheapest. If there are too many, the shortest are
// kept, since they leave the most room for it.
fn thinned(clues: [u8], kept: [Way], rivals: [Way], placed: Size, most: Size) -> List<Way> {
  proved require are_linked(kept, clues, kept.size) and are_linked(rivals, clues, kept.size)

  claim are_linked(result, clues, kept.size)

  var chosen = List<Way>()
  for way in rivals.sorted_by(way => (-way.allowance, way.size)) {
    if chosen.size == most or (chosen.first() is some(best) and way.allowance < best.allowance) {
      break
    }

    if not chosen.any(other => have_same_fields(clues, kept, way, other, placed)) {
      chosen.push(way)
    }
  }

  chosen
}

fn have_same_fields(clues: [u8], kept: [Way], first: Way, second: Way, placed: Size) -> Bool {
  proved require are_linked(kept, clues, kept.size)
  proved require first.is_linked(clues, kept.size) and second.is_linked(clues, kept.size)

  var a = first, b = second
  for _ in 0..placed {
    if a.size != b.size or content(clues, a.start, a.cut) != content(clues, b.start, b.cut) {
      return false
    }

    // The ways that were kept to one byte all differ.
    if a.start == b.start { return a.parent == b.parent }
    a = kept[a.parent]
    b = kept[b.parent]
  }

  true
}

fn reading_of(kept: [Way], finished: Way, layout: Layout) -> Reading {
  proved require finished.parent < kept.size and every other in kept { other.parent < kept.size }

  var fields = List<Field>(), way = finished
  for entry in reverse layout.entries {
    fields.push(Field { entry: entry.index, start: way.start, end: way.cut.end })
    way = kept[way.parent]
  }

  Reading { fields: fields.reversed(), size: finished.cut.next }
}
