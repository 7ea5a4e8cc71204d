// Finds the reading of a record that fits its clues best, and whether another fits as well.

part proofs/search

import ./cuts { Cut }
import ./directory { Layout }
import ./marc
import ./reason { Reason }
import ./rebuild { Field, Reading }
import ./weights

pub data Candidate {
  layout: Layout,
  reading: Reading,
  misfit: Int,
  // Whether another reading of the same layout has the same misfit.
  is_tied: Bool,
  // The cuts that the reading comes from, for the claims about ties.
  route: ProofOnly<List<Cut>>,
}

// A way to cut the first `placed` fields. Unless that's none of them, it extends the settled path
// whose index is `parent`.
data Path { placed: Size, cut: Cut, misfit: Int, parent: Size = 0, is_tied: Bool = false }

// The candidate gives each of its entries a field of the stretch.
pub spec fn Candidate.reads(self, stretch: [u8]) -> Bool {
  @reading.lies_in(stretch)
    and @reading.fields.size == @layout.entries.size
    and every i in 0..@layout.entries.size { @reading.fields[i].entry == @layout.entries[i].index }
}

// A route is one whole way to cut a record: a cut after the directory, and one after each field.
pub spec fn is_route(stretch: [u8], layout: Layout, route: [Cut]) -> Bool {
  route.size == layout.entries.size + 1 and begins_route(stretch, layout, route)
}

spec fn begins_route(stretch: [u8], layout: Layout, route: [Cut]) -> Bool {
  route.size > 0 and is_first_cut(stretch, layout, route[0]) and every i in 1..route.size {
    is_next_cut(stretch, layout, i - 1, route[i - 1].next, route[i])
  }
}

spec fn is_first_cut(stretch: [u8], layout: Layout, cut: Cut) -> Bool {
  opaque

  24 + 12 * layout.entries.size <= stretch.size <= 1 << 48
    and cuts.after_directory(stretch, 24 + 12 * layout.entries.size) returns _
    and cuts.after_directory(stretch, 24 + 12 * layout.entries.size).has(cut)
}

spec fn is_next_cut(stretch: [u8], layout: Layout, placed: Int, start: Int, cut: Cut) -> Bool {
  opaque

  0 <= placed < layout.entries.size
    and 0 <= start <= stretch.size <= 1 << 48
    and next_cuts(stretch, layout, placed, start) returns _
    and next_cuts(stretch, layout, placed, start).has(cut)
}

pub spec fn misfit_of(layout: Layout, route: [Cut]) -> Int {
  layout.misfit + route.sum(cut => cut.misfit)
}

// The candidate's fields are what lies between the route's cuts.
pub spec fn Candidate.takes(self, route: [Cut]) -> Bool {
  route.size == @reading.fields.size + 1
    and @reading.size == route[route.size - 1].next
    and every i, field in @reading.fields {
      field.start == route[i].next and field.end == route[i + 1].end
    }
}

// No route of the layout is cheaper than the candidate, and unless it's marked as tied, none but
// its own is as cheap.
pub spec fn Candidate.is_best_of_layout(self, stretch: [u8]) -> Bool {
  layout = @layout
  is_route(stretch, layout, @route)
    and @takes(@route)
    and @misfit == misfit_of(layout, @route)
    and every route: List<Cut> {
      if is_route(stretch, layout, route) {
        @misfit < misfit_of(layout, route)
          or (@misfit == misfit_of(layout, route) and (@is_tied or route == @route))
      }
    }
}

pub spec fn has_no_route(stretch: [u8], layout: Layout) -> Bool {
  every route: List<Cut> { not is_route(stretch, layout, route) }
}

// A real record needs a few paths for each field. Input that was made to need thousands would stall
// the loader, so it's quarantined.
const paths_per_field = 32

// Returns none if no reading places every field. It's a search for the shortest path, in which
// paths that have placed as many fields, and reached the same byte, have the same future.
pub fn best_reading(stretch: [u8], layout: Layout) -> Candidate? fails Reason {
  require marc.entry_at(layout.entries.size) <= stretch.size

  claim never fails :padding
  claim if succeeds and result is some(best) { best.layout == layout and best.reads(stretch) }

  claim if succeeds {
    if result is some(best) {
      best.is_best_of_layout(stretch)
    } else {
      has_no_route(stretch, layout)
    }
  }

  count = layout.entries.size
  var queue = Heap<Path>(), settled = List<Path>(), index_of = Map<(Int, Int), Size>()
  enqueue(edit queue, cuts.after_directory(stretch, marc.entry_at(count)), 0, layout.misfit, 0)

  for _ in 0..paths_per_field * (count + 1) {
    invariant every other in queue.items() { other.is_linked(settled, stretch, layout) }
    invariant every other in queue.items() { other.is_bounded(layout) and not other.is_tied }

    // Only unfinished paths are settled, since the first finished one ends the search.
    invariant every other in settled {
      other.is_linked(settled, stretch, layout) and other.placed < count
    }

    invariant every done in settled {
      every other in queue.items() { done.misfit <= other.misfit }
    }

    invariant every key, index in index_of {
      index < settled.size and settled[index].placed == key.0 and settled[index].cut.next == key.1
    }

    invariant misses_nothing(queue.items(), settled, stretch, layout)

    spec queued = queue.items()
    spec was_settled = settled
    prove every route: List<Cut> {
      if queued.size == 0 and is_route(stretch, layout, route) { false }
    } by {
      route_is_answered(queued, settled, stretch, layout, route)
    }

    path = try dequeue(edit queue)
    if path.placed == count {
      has_rival = queue.peek()?.misfit == path.misfit

      // The queue is in order of misfit, so any rival would be next.
      prove has_rival or every other in queued { other == path or other.misfit != path.misfit }
      best = candidate_of(path, has_rival, settled, proof_only(stretch), layout)
      proof path_is_a_route(path, settled, stretch, layout)
      prove every route: List<Cut> {
        if is_route(stretch, layout, route) {
          best.misfit < misfit_of(layout, route)
            or (best.misfit == misfit_of(layout, route) and (best.is_tied or route == best.route))
        }
      } by {
        first_is_best(path, queued, settled, stretch, layout, route)
      }

      return best
    }

    if index_of.get((path.placed, path.cut.next)) is some(index) {
      if settled[index].misfit == path.misfit { settled[index].is_tied = true }
      proof merging_misses_nothing(
        path,
        index,
        queued,
        was_settled,
        queue.items(),
        settled,
        stretch,
        layout,
      )
      continue
    }

    parent = settled.size
    index_of[(path.placed, path.cut.next)] = parent
    settled.push(path)
    proposed = next_cuts(stretch, layout, path.placed, path.cut.next)
    prove every cut: Cut {
      is_next_cut(stretch, layout, path.placed, path.cut.next, cut) == proposed.has(cut)
    }

    enqueue(edit queue, proposed, path.placed + 1, path.misfit, parent)
    proof settling_misses_nothing(path, queued, was_settled, queue.items(), stretch, layout)
  }

  fail :too_tangled
}

// Queues a path for each cut. `misfit` is what they have in common.
fn enqueue(edit queue: Heap<Path>, proposed: [Cut], placed: Size, misfit: Int, parent: Size) {
  proved require is_heap(queue.items(), is_before)
  require 0 <= misfit <= 1 << 62

  claim is_heap(queue.items(), is_before)
  claim every path in (old queue).items() { queue.items().has(path) }
  claim every cut in proposed {
    any path in queue.items() { path.cut == cut and path.is_new(placed, misfit, parent) }
  }

  claim every path in queue.items() {
    (old queue).items().has(path)
      or (proposed.has(path.cut) and path.is_new(placed, misfit, parent))
  }

  for cut in proposed {
    queue.push(Path { placed, cut, misfit: misfit + cut.misfit, parent }, is_before)
  }
}

fn dequeue(edit queue: Heap<Path>) -> Path? {
  proved require is_heap(queue.items(), is_before)

  spec queued = (old queue).items()

  claim is_heap(queue.items(), is_before) and (result is none) == (queued.size == 0)
  claim every path in queue.items() { queued.has(path) and queue.items()[0].misfit <= path.misfit }
  claim if result is some(first) {
    queued.has(first) and every path in queued {
      not is_before(path, first) and (path == first or queue.items().has(path))
    }
  }

  queue.pop(is_before)
}

// Among equals the shorter path goes first, so that all ties are seen before a finished path is.
fn is_before(a: Path, b: Path) -> Bool { (a.misfit, a.placed) < (b.misfit, b.placed) }

pub fn next_cuts(stretch: [u8], layout: Layout, placed: Size, start: Size) -> List<Cut> {
  require placed < layout.entries.size and start <= stretch.size

  claim every cut in result { cut.follows(stretch, start) }

  entry = layout.entries[placed]
  if placed + 1 < layout.entries.size { return cuts.after_field(stretch, start, entry) }
  cuts.after_last_field(stretch, start, entry)
}

fn candidate_of(
  finished: Path,
  has_rival: Bool,
  settled: [Path],
  stretch: ProofOnly<List<u8>>,
  layout: Layout,
) -> Candidate {
  proved require finished.placed == layout.entries.size and not finished.is_tied
  proved require finished.is_linked(settled, stretch, layout)
  proved require every other in settled { other.is_linked(settled, stretch, layout) }

  claim result.layout == layout and result.reads(stretch)
  claim result.misfit == finished.misfit and result.route == finished.route(settled)
  claim result.takes(result.route)
  claim result.is_tied == (has_rival or finished.has_tie(settled))

  spec count = layout.entries.size
  spec route = finished.route(settled)
  proof path_is_a_route(finished, settled, stretch, layout)
  var fields = List<Field>(), path = finished, is_tied = has_rival
  for left, entry in reverse layout.entries {
    invariant path.route(settled) == route[..left + 1] and path.cut == route[left]
    invariant (is_tied or path.has_tie(settled)) == (has_rival or finished.has_tie(settled))
    invariant is_tied or not path.is_tied
    invariant path.placed == left and fields.size == count - left
    invariant path.is_linked(settled, stretch, layout) and path.cut.next <= finished.cut.next
    invariant every field in fields {
      24 + 12 * count <= field.start <= field.end <= finished.cut.next
    }

    invariant every i in 0..fields.size { fields[i].entry == layout.entries[count - 1 - i].index }
    invariant every i, field in fields {
      field.start == route[count - 1 - i].next and field.end == route[count - i].end
    }

    invariant every i in 1..fields.size { fields[i].end <= fields[i - 1].start }

    before = settled[path.parent]
    proof path_is_a_route(before, settled, stretch, layout)
    fields.push(Field { entry: entry.index, start: before.cut.next, end: path.cut.end })
    is_tied = is_tied or before.is_tied
    path = before
  }

  fields.reverse()
  reading = Reading { fields, size: finished.cut.next }
  Candidate { layout, reading, misfit: finished.misfit, is_tied, route: proof_only(route) }
}
