// Finds the reading of a record that fits its clues best, and whether another fits as well.

import ./cuts { Cut }
import ./directory { Entry, Layout }
import ./marc
import ./reason { Reason }
import ./rebuild { Field, Reading }

pub data Candidate {
  entries: List<Entry>,
  reading: Reading,
  misfit: Int,
  // Whether another reading of the same layout has the same misfit.
  is_tied: Bool,
}

// A way to cut the first `placed` fields. It extends the settled path whose index is `parent`.
data Path { placed: Size, cut: Cut, misfit: Int, parent: Size?, is_tied: Bool = false }

// A real record needs a few paths for each field. Input that was made to need thousands would stall
// the loader, so it's quarantined.
const paths_per_field = 32

// Returns none if no reading places every field. It's a search for the shortest path, in which
// paths that have placed as many fields, and reached the same byte, have the same future.
pub fn best_reading(stretch: [u8], layout: Layout) -> Candidate? fails Reason {
  require marc.entry_at(layout.entries.size) <= stretch.size

  count = layout.entries.size
  var queue = Heap<Path>(), settled = List<Path>(), index_of = Map<(Int, Int), Size>()
  for cut in cuts.after_directory(stretch, marc.entry_at(count)) {
    queue.push(Path { placed: 0, cut, misfit: layout.misfit + cut.misfit, parent: none }, is_before)
  }

  for _ in 0..paths_per_field * (count + 1) {
    path = try queue.pop(is_before)
    if path.placed == count {
      has_rival = queue.peek()?.misfit == path.misfit
      return candidate_of(Path { ..path, is_tied: has_rival }, settled, layout)
    }

    if index_of.get((path.placed, path.cut.next)) is some(index) {
      if settled[index].misfit == path.misfit { settled[index].is_tied = true }
      continue
    }

    parent = settled.size
    index_of[(path.placed, path.cut.next)] = parent
    settled.push(path)
    for cut in next_cuts(stretch, layout, path.placed, path.cut.next) {
      queue.push(
        Path { placed: path.placed + 1, cut, misfit: path.misfit + cut.misfit, parent },
        is_before,
      )
    }
  }

  fail :too_tangled
}

// Among equals the shorter path goes first, so that all ties are seen before a finished path is.
fn is_before(a: Path, b: Path) -> Bool { (a.misfit, a.placed) < (b.misfit, b.placed) }

fn next_cuts(stretch: [u8], layout: Layout, placed: Size, start: Size) -> List<Cut> {
  entry = layout.entries[placed]
  if placed + 1 < layout.entries.size { return cuts.after_field(stretch, start, entry) }
  cuts.after_last_field(stretch, start, entry)
}

fn candidate_of(finished: Path, settled: [Path], layout: Layout) -> Candidate {
  var fields = List<Field>(), path = finished, is_tied = finished.is_tied
  for entry in reverse layout.entries {
    before = settled[path.parent else panic("each field extends a path")]
    fields.push(Field { entry: entry.index, start: before.cut.next, end: path.cut.end })
    is_tied = is_tied or before.is_tied
    path = before
  }

  fields.reverse()
  reading = Reading { fields, size: finished.cut.next }
  Candidate { entries: layout.entries, reading, misfit: finished.misfit, is_tied }
}
