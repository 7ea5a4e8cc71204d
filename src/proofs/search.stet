// Why the search finds the cheapest route, and misses no tie.
//
// Each cut that can follow a settled path has a path that stands for it, in the queue or among the
// settled ones. So every route has one too, or else goes through a path that's still queued.

part of search

// The path begins at the directory's end, or goes one field past its parent.
spec fn Path.is_linked(self, settled: [Path], stretch: [u8], layout: Layout) -> Bool {
  @placed <= layout.entries.size
    and 24 + 12 * layout.entries.size <= @cut.end <= @cut.next <= stretch.size
    and if @placed == 0 {
      is_first_cut(stretch, layout, @cut) and @misfit == layout.misfit + @cut.misfit
    } else {
      @parent < settled.size
        and settled[@parent].placed == @placed - 1
        and settled[@parent].cut.next <= @cut.end
        and is_next_cut(stretch, layout, @placed - 1, settled[@parent].cut.next, @cut)
        and @misfit == settled[@parent].misfit + @cut.misfit
    }
}

// This limit is what keeps a sum of misfits from overflowing.
spec fn Path.is_bounded(self, layout: Layout) -> Bool {
  most_per_cut = 2 * weights.wrong_number + 2 * weights.wrong_terminator
  most = layout.misfit + most_per_cut * (@placed + 1) + weights.wrong_terminator * @cut.next
  0 <= @misfit <= most
}

spec fn Path.is_new(self, placed: Int, earlier_misfit: Int, parent: Int) -> Bool {
  @placed == placed
    and @misfit == earlier_misfit + @cut.misfit
    and @parent == parent
    and not @is_tied
}

spec fn Path.route(self, settled: [Path]) -> [Cut] {
  decreases @placed

  if not @has_parent(settled) { return [@cut] }
  settled[@parent].route(settled) + [@cut]
}

spec fn Path.has_tie(self, settled: [Path]) -> Bool {
  decreases @placed

  @is_tied or (@has_parent(settled) and settled[@parent].has_tie(settled))
}

spec fn Path.has_parent(self, settled: [Path]) -> Bool {
  @parent < settled.size and settled[@parent].placed < @placed
}

// The path makes that cut, or else gets to the same place for less, or is marked as tied.
spec fn Path.stands_for(self, placed: Int, cut: Cut, misfit: Int, parent: Int) -> Bool {
  @placed == placed
    and @cut.next == cut.next
    and @misfit <= misfit
    and (@misfit < misfit or @is_tied or (@cut == cut and @parent == parent))
}

spec fn is_weighed(
  queued: [Path],
  settled: [Path],
  placed: Int,
  cut: Cut,
  misfit: Int,
  parent: Int,
) -> Bool {
  (any path in queued { path.stands_for(placed, cut, misfit, parent) })
    or any path in settled { path.stands_for(placed, cut, misfit, parent) }
}

spec fn has_first_cuts(queued: [Path], settled: [Path], stretch: [u8], layout: Layout) -> Bool {
  every cut: Cut {
    if is_first_cut(stretch, layout, cut) {
      is_weighed(queued, settled, 0, cut, layout.misfit + cut.misfit, 0)
    }
  }
}

spec fn has_cuts_after(
  queued: [Path],
  settled: [Path],
  stretch: [u8],
  layout: Layout,
  path: Path,
  index: Int,
) -> Bool {
  every cut: Cut {
    if is_next_cut(stretch, layout, path.placed, path.cut.next, cut) {
      is_weighed(queued, settled, path.placed + 1, cut, path.misfit + cut.misfit, index)
    }
  }
}

spec fn misses_nothing(queued: [Path], settled: [Path], stretch: [u8], layout: Layout) -> Bool {
  opaque

  has_first_cuts(queued, settled, stretch, layout) and every index, path in settled {
    has_cuts_after(queued, settled, stretch, layout, path, index)
  }
}

// The path ends where the route does. It's that route, or it's cheaper, or it has a tie.
spec fn Path.matches(self, settled: [Path], layout: Layout, route: [Cut]) -> Bool {
  @placed == route.size - 1
    and @cut.next == route[@placed].next
    and @misfit <= misfit_of(layout, route)
    and (@misfit < misfit_of(layout, route) or @has_tie(settled) or @route(settled) == route)
}

// The path matches the route, or it has placed fewer fields for no more.
spec fn Path.answers_for(self, settled: [Path], layout: Layout, route: [Cut]) -> Bool {
  @matches(settled, layout, route)
    or (@placed < route.size - 1 and @misfit <= misfit_of(layout, route))
}

proof fn route_is_answered(
  queued: [Path],
  settled: [Path],
  stretch: [u8],
  layout: Layout,
  route: [Cut],
) {
  require misses_nothing(queued, settled, stretch, layout), begins_route(stretch, layout, route)
  decreases route.size

  claim (any path in queued { path.answers_for(settled, layout, route) })
    or any path in settled { path.matches(settled, layout, route) }

  placed = route.size - 1
  earlier = route[..placed]

  // A path that's still queued answers for the longer route too. If it's settled, the path that
  // stands for the last cut does.
  if placed > 0 { route_is_answered(queued, settled, stretch, layout, earlier) }
}

// Once a finished path is first in the queue, no route is cheaper, and an equal one shows as a tie.
proof fn first_is_best(
  first: Path,
  queued: [Path],
  settled: [Path],
  stretch: [u8],
  layout: Layout,
  route: [Cut],
) {
  require misses_nothing(queued, settled, stretch, layout), is_route(stretch, layout, route)
  require first.placed == layout.entries.size, every path in queued { not is_before(path, first) }
  require every path in settled { path.placed < layout.entries.size }

  claim first.misfit <= misfit_of(layout, route)
  claim first.misfit < misfit_of(layout, route)
    or first.has_tie(settled)
    or first.route(settled) == route
    or any path in queued { path != first and path.misfit == first.misfit }

  route_is_answered(queued, settled, stretch, layout, route)
}

proof fn path_is_a_route(path: Path, settled: [Path], stretch: [u8], layout: Layout) {
  require path.is_linked(settled, stretch, layout)
  require every other in settled { other.is_linked(settled, stretch, layout) }
  decreases path.placed

  spec route = path.route(settled)

  claim route.size == path.placed + 1 and route[path.placed] == path.cut
  claim begins_route(stretch, layout, route) and misfit_of(layout, route) == path.misfit

  if path.placed > 0 {
    path_is_a_route(settled[path.parent], settled, stretch, layout)
  }
}

// A path can be dropped if one that's settled stands for it.
proof fn merging_misses_nothing(
  path: Path,
  index: Int,
  queued: [Path],
  settled: [Path],
  now_queued: [Path],
  now_settled: [Path],
  stretch: [u8],
  layout: Layout,
) {
  require misses_nothing(queued, settled, stretch, layout)
  require every other in queued { other == path or now_queued.has(other) }
  require now_settled.size == settled.size, 0 <= index < settled.size
  require every i, was in settled {
    now_settled[i] == was or now_settled[i] == Path { ..was, is_tied: true }
  }

  require now_settled[index].placed == path.placed, now_settled[index].cut.next == path.cut.next
  require now_settled[index].misfit < path.misfit
    or (now_settled[index].misfit == path.misfit and now_settled[index].is_tied)

  claim misses_nothing(now_queued, now_settled, stretch, layout)
}

// A path can be settled if each cut that can follow it is queued.
proof fn settling_misses_nothing(
  path: Path,
  queued: [Path],
  settled: [Path],
  now_queued: [Path],
  stretch: [u8],
  layout: Layout,
) {
  spec now_settled = settled + [path]

  require misses_nothing(queued, settled, stretch, layout)
  require every other in queued { other == path or now_queued.has(other) }
  require has_cuts_after(now_queued, now_settled, stretch, layout, path, settled.size)

  claim misses_nothing(now_queued, now_settled, stretch, layout)
}
