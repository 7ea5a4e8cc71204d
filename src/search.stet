// Finds the reading of a record that fits its clues best, and whether another fits as well.

import ./cuts { Cut }
import ./directory { Entry, Layout }
import ./marc
import ./reason { Reason }
import ./rebuild { Field, Reading }
import ./weights

pub data Candidate {
  entries: List<Entry>,
  reading: Reading,
  misfit: Int,
  // Whether another reading of the same layout has the same misfit.
  is_tied: Bool,
}

// A way to cut the first `placed` fields. Unless that's none of them, it extends the settled path
// whose index is `parent`.
data Path { placed: Size, cut: Cut, misfit: Int, parent: Size = 0, is_tied: Bool = false }

// The candidate gives each of its entries a field of the stretch.
pub spec fn Candidate.reads(self, stretch: [u8]) -> Bool {
  @reading.lies_in(stretch)
    and @reading.fields.size == @entries.size
    and every i in 0..@entries.size { @reading.fields[i].entry == @entries[i].index }
}

// The path begins at the directory's end, or goes one field past its parent.
spec fn Path.is_linked(self, settled: [Path], stretch: [u8], layout: Layout) -> Bool {
  @placed <= layout.entries.size
    and 24 + 12 * layout.entries.size <= @cut.end <= @cut.next <= stretch.size
    and (@placed == 0
      or (@parent < settled.size
        and settled[@parent].placed == @placed - 1
        and settled[@parent].cut.next <= @cut.end))
}

// This limit is what keeps a sum of misfits from overflowing.
spec fn Path.is_bounded(self, layout: Layout) -> Bool {
  most_per_cut = 2 * weights.wrong_number + 2 * weights.wrong_terminator
  0
    <= @misfit
    <= layout.misfit + most_per_cut * (@placed + 1) + weights.wrong_terminator * @cut.next
}

// A real record needs a few paths for each field. Input that was made to need thousands would stall
// the loader, so it's quarantined.
const paths_per_field = 32

// Returns none if no reading places every field. It's a search for the shortest path, in which
// paths that have placed as many fields, and reached the same byte, have the same future.
pub fn best_reading(stretch: [u8], layout: Layout) -> Candidate? fails Reason {
  require marc.entry_at(layout.entries.size) <= stretch.size

  claim if succeeds and result is some(best) {
    best.entries == layout.entries and best.reads(stretch)
  }

  count = layout.entries.size
  var queue = Heap<Path>(), settled = List<Path>(), index_of = Map<(Int, Int), Size>()
  for cut in cuts.after_directory(stretch, marc.entry_at(count)) {
    invariant every path in queue.items() { path.is_linked(settled, stretch, layout) }
    invariant every path in queue.items() { path.is_bounded(layout) }

    queue.push(Path { placed: 0, cut, misfit: layout.misfit + cut.misfit }, is_before)
  }

  for _ in 0..paths_per_field * (count + 1) {
    invariant every other in queue.items() { other.is_linked(settled, stretch, layout) }
    invariant every other in queue.items() { other.is_bounded(layout) }
    invariant every other in settled { other.is_linked(settled, stretch, layout) }
    invariant every _, index in index_of { index < settled.size }

    path = try queue.pop(is_before)
    if path.placed == count {
      has_rival = queue.peek()?.misfit == path.misfit
      return candidate_of(Path { ..path, is_tied: has_rival }, settled, proof_only(stretch), layout)
    }

    if index_of.get((path.placed, path.cut.next)) is some(index) {
      if settled[index].misfit == path.misfit { settled[index].is_tied = true }
      continue
    }

    parent = settled.size
    index_of[(path.placed, path.cut.next)] = parent
    settled.push(path)
    for cut in next_cuts(stretch, layout, path.placed, path.cut.next) {
      invariant every other in queue.items() { other.is_linked(settled, stretch, layout) }
      invariant every other in queue.items() { other.is_bounded(layout) }

      queue.push(
        Path { placed: path.placed + 1, cut, misfit: path.misfit + cut.misfit, parent },
        is_before,
      )
    }
  }

  fail :too_tangled
}

// Among equals the shorter path goes first, so that all ties are seen before a finished path is.
fn is_before(a: Path, b: Path) -> Bool { (a.misfit, a.placed) < (b.misfit, b.placed) }

fn next_cuts(stretch: [u8], layout: Layout, placed: Size, start: Size) -> List<Cut> {
  require placed < layout.entries.size and start <= stretch.size

  claim every cut in result { cut.follows(stretch, start) }

  entry = layout.entries[placed]
  if placed + 1 < layout.entries.size { return cuts.after_field(stretch, start, entry) }
  cuts.after_last_field(stretch, start, entry)
}

fn candidate_of(
  finished: Path,
  settled: [Path],
  stretch: ProofOnly<List<u8>>,
  layout: Layout,
) -> Candidate {
  proved require finished.placed == layout.entries.size
  proved require finished.is_linked(settled, stretch, layout)
  proved require every other in settled { other.is_linked(settled, stretch, layout) }

  claim result.entries == layout.entries and result.reads(stretch)

  spec count = layout.entries.size
  var fields = List<Field>(), path = finished, is_tied = finished.is_tied
  for left, entry in reverse layout.entries {
    invariant path.placed == left and fields.size == count - left
    invariant path.is_linked(settled, stretch, layout) and path.cut.next <= finished.cut.next
    invariant every field in fields {
      24 + 12 * count <= field.start <= field.end <= finished.cut.next
    }

    invariant every i in 0..fields.size { fields[i].entry == layout.entries[count - 1 - i].index }
    invariant every i in 1..fields.size { fields[i].end <= fields[i - 1].start }
    invariant fields.size == 0 or fields[fields.size - 1].start == path.cut.next

    before = settled[path.parent]
    fields.push(Field { entry: entry.index, start: before.cut.next, end: path.cut.end })
    is_tied = is_tied or before.is_tied
    path = before
  }

  fields.reverse()
  reading = Reading { fields, size: finished.cut.next }
  Candidate { entries: layout.entries, reading, misfit: finished.misfit, is_tied }
}
