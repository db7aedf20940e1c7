// The invariants and lemmas for the proofs of `best_within` and `best_reservoirs`.
part of reach

spec fn root(pools: Pools, point: Int) -> Int { pools.sets.smallest_in_set(point) }

spec fn best_at(pools: Pools, point: Int) -> Size? { pools.best[root(pools, point)]?.index }

spec fn is_true_to(plan: Plan, reservoir: Reservoir) -> Bool {
  reservoir.index < plan.segments.size
    and is_reservoir_at(plan, plan.segments[reservoir.index], plan.segments[reservoir.index].from)
    and reservoir.standing == standing_of(plan, plan.segments[reservoir.index])
    and reservoir.top == top_of(plan, plan.segments[reservoir.index])
}

spec fn fits(plan: Plan, pools: Pools) -> Bool {
  pools.best.size == plan.points.size
    and (every point in 0..plan.points.size { 0 <= root(pools, point) < plan.points.size })
    and every found in pools.best {
      if found is some(best) { is_true_to(plan, best) }
    }
}

// Looking up a root rearranges the sets, but changes nothing that matters.
spec fn are_alike(plan: Plan, before: Pools, after: Pools) -> Bool {
  after.best == before.best
    and every point in 0..plan.points.size { root(after, point) == root(before, point) }
}

// Whether `found` is no worse than `other`, where any reservoir is better than none.
spec fn rivals(plan: Plan, found: Size?, other: Size?) -> Bool {
  if other is some(index) { found is some(best) and is_no_worse(plan, best, index) }
}

spec fn is_better_of(plan: Plan, found: Size?, first: Size?, second: Size?) -> Bool {
  (found == first or found == second) and rivals(plan, found, first) and rivals(plan, found, second)
}

// The points of each pool have paths between them that are at least `width` thick.
spec fn is_connected(plan: Plan, pools: Pools, width: Int) -> Bool {
  every start in 0..plan.points.size {
    every end in 0..plan.points.size {
      if root(pools, start) == root(pools, end) { are_linked(plan, width, start, end) }
    }
  }
}

// Each pool's best reservoir is in that pool, and is at least `width` thick.
spec fn is_stocked(plan: Plan, pools: Pools, width: Int) -> Bool {
  every point in 0..plan.points.size {
    if best_at(pools, point) is some(best) {
      reservoir = plan.segments[best]
      is_reservoir_at(plan, reservoir, reservoir.from)
        and carries(plan, reservoir, width)
        and root(pools, reservoir.from) == root(pools, point)
    }
  }
}

spec fn is_backed(plan: Plan, pools: Pools, width: Int) -> Bool {
  fits(plan, pools) and is_connected(plan, pools, width) and is_stocked(plan, pools, width)
}

// If the segment is full, its ends are in one pool, which has no worse a reservoir than it.
spec fn has_joined(plan: Plan, pools: Pools, index: Int) -> Bool {
  segment = plan.segments[index]
  if filling.fills(plan, segment) {
    root(pools, segment.from) == root(pools, segment.to)
      and if is_reservoir_at(plan, segment, segment.from) {
        best_at(pools, segment.from) is some(best) and is_no_worse(plan, best, index)
      }
  }
}

spec fn touches(pools: Pools, segment: Segment, point: Int) -> Bool {
  root(pools, point) == root(pools, segment.from) or root(pools, point) == root(pools, segment.to)
}

// The pools at the two ends of a segment become one, whose reservoir is one of theirs or the
// segment.
spec fn merges(plan: Plan, before: Pools, after: Pools, index: Int) -> Bool {
  segment = plan.segments[index]
  best = best_at(after, segment.from)
  (root(after, segment.from) == root(before, segment.from)
      or root(after, segment.from) == root(before, segment.to))
    and (best == best_at(before, segment.from)
      or best == best_at(before, segment.to)
      or (best is some(found) and found == index and is_reservoir_at(plan, segment, segment.from)))
    and every point in 0..plan.points.size {
      if touches(before, segment, point) {
        root(after, point) == root(after, segment.from)
      } else {
        root(after, point) == root(before, point)
          and best_at(after, point) == best_at(before, point)
      }
    }
}

proof fn starts_backed(plan: Plan, pools: Pools, width: Int) {
  require fits(plan, pools)
  require every point in 0..plan.points.size {
    root(pools, point) == point and pools.best[point] is none
  }

  claim is_backed(plan, pools, width)

  prove every point in 0..plan.points.size { are_linked(plan, width, point, point) } by {
    prove links(plan, Path { points: [point], segments: [] }, width, point, point)
  }
}

proof fn keeps_all(plan: Plan, before: Pools, after: Pools) {
  require fits(plan, before) and are_alike(plan, before, after)
  claim fits(plan, after)
  claim every index in 0..plan.segments.size {
    if has_joined(plan, before, index) { has_joined(plan, after, index) }
  }

  claim every width: Int {
    if is_backed(plan, before, width) { is_backed(plan, after, width) }
  }
}

proof fn links_back(plan: Plan, width: Int, index: Int, start: Int, next: Int, end: Int) {
  require 0 <= index < plan.segments.size and routes.joins(plan.segments[index], start, next)
  require carries(plan, plan.segments[index], width) and are_linked(plan, width, next, end)
  claim are_linked(plan, width, start, end)

  prove every path: Path {
    if links(plan, path, width, next, end) { are_linked(plan, width, start, end) }
  } by {
    prove links(plan, routes.extended(path, index, start), width, start, end)
  }
}

proof fn links_along(plan: Plan, width: Int, path: Path, end: Int, at: Int) {
  require is_path(plan, path) and links(plan, path, width, path.points[0], end_of(path))
  require are_linked(plan, width, end_of(path), end) and 0 <= at < path.points.size
  claim are_linked(plan, width, path.points[at], end)
  decreases path.points.size - at

  if at < path.segments.size {
    links_along(plan, width, path, end, at + 1)
    links_back(plan, width, path.segments[at], path.points[at], path.points[at + 1], end)
  }
}

pub proof fn links_through(plan: Plan, width: Int, start: Int, middle: Int, end: Int) {
  claim if are_linked(plan, width, start, middle) and are_linked(plan, width, middle, end) {
    are_linked(plan, width, start, end)
  } by {
    prove every path: Path {
      if links(plan, path, width, start, middle) { are_linked(plan, width, start, end) }
    } by {
      links_along(plan, width, path, end, 0)
    }
  }
}

pub proof fn links_thinner(plan: Plan, thick: Int, thin: Int, start: Int, end: Int) {
  require are_linked(plan, thick, start, end) and thin <= thick
  claim are_linked(plan, thin, start, end)
}

// The ends of a segment are linked to themselves and to each other.
pub proof fn links_ends(plan: Plan, width: Int, segment: Segment) {
  require plan.segments.has(segment) and carries(plan, segment, width)
  claim are_linked(plan, width, segment.from, segment.from)
    and are_linked(plan, width, segment.to, segment.to)
  claim are_linked(plan, width, segment.from, segment.to)
    and are_linked(plan, width, segment.to, segment.from)

  prove links(
    plan,
    Path { points: [segment.from], segments: [] },
    width,
    segment.from,
    segment.from,
  )
  prove links(plan, Path { points: [segment.to], segments: [] }, width, segment.to, segment.to)

  if plan.segments.find(segment) is some(index) {
    links_back(plan, width, index, segment.from, segment.to, segment.to)
    links_back(plan, width, index, segment.to, segment.from, segment.from)
  }
}

// Each point of a path is linked to its start.
pub proof fn links_to_start(plan: Plan, width: Int, path: Path, at: Int) {
  require is_path(plan, path) and links(plan, path, width, path.points[0], end_of(path))
  require 0 <= at < path.points.size
  claim are_linked(plan, width, path.points[at], path.points[0])
  decreases at

  start = path.points[0]
  if at == 0 {
    prove links(plan, Path { points: [start], segments: [] }, width, start, start)
  } else {
    links_to_start(plan, width, path, at - 1)
    links_back(plan, width, path.segments[at - 1], path.points[at], path.points[at - 1], start)
  }
}

pub proof fn links_both_ways(plan: Plan, width: Int, start: Int, end: Int) {
  require are_linked(plan, width, start, end)
  claim are_linked(plan, width, end, start)

  prove every path: Path {
    if links(plan, path, width, start, end) { are_linked(plan, width, end, start) }
  } by {
    links_to_start(plan, width, path, path.points.size - 1)
  }
}

// Two paths, with a segment between them, make one.
proof fn links_across(
  plan: Plan,
  width: Int,
  index: Int,
  start: Int,
  near: Int,
  far: Int,
  end: Int,
) {
  require 0 <= index < plan.segments.size and routes.joins(plan.segments[index], near, far)
  require carries(plan, plan.segments[index], width)
  claim if are_linked(plan, width, start, near) and are_linked(plan, width, far, end) {
    are_linked(plan, width, start, end)
  } by {
    links_back(plan, width, index, near, far, end)
    links_through(plan, width, start, near, end)
  }
}

proof fn stays_backed(plan: Plan, before: Pools, after: Pools, index: Int, width: Int) {
  require 0 <= index < plan.segments.size and carries(plan, plan.segments[index], width)
  require is_backed(plan, before, width)
    and fits(plan, after)
    and merges(plan, before, after, index)
  claim is_backed(plan, after, width)

  segment = plan.segments[index]
  prove every start in 0..plan.points.size {
    every end in 0..plan.points.size {
      if root(after, start) == root(after, end) { are_linked(plan, width, start, end) }
    }
  } by {
    links_across(plan, width, index, start, segment.from, segment.to, end)
    links_across(plan, width, index, start, segment.to, segment.from, end)
  }
}

// Whether every segment that's full and at least `width` thick has been joined.
spec fn is_complete(plan: Plan, pools: Pools, width: Int) -> Bool {
  every index, segment in plan.segments {
    if carries(plan, segment, width) { has_joined(plan, pools, index) }
  }
}

proof fn stays_in_pool(plan: Plan, pools: Pools, width: Int, path: Path, at: Int) {
  require fits(plan, pools) and is_complete(plan, pools, width)
  require is_path(plan, path) and links(plan, path, width, path.points[0], end_of(path))
  require 0 <= at < path.points.size
  claim root(pools, path.points[at]) == root(pools, path.points[0])
  decreases at

  if at > 0 { stays_in_pool(plan, pools, width, path, at - 1) }
}

proof fn finds_best(plan: Plan, pools: Pools, segment: Segment, width: Int, found: Size?) {
  require segment.from < plan.points.size and segment.to < plan.points.size
  require is_backed(plan, pools, width) and is_complete(plan, pools, width)
  require is_better_of(plan, found, best_at(pools, segment.from), best_at(pools, segment.to))
  claim is_best_within(plan, found, segment, width)

  prove every index, reservoir in plan.segments {
    if is_within(plan, reservoir, segment, width) {
      found is some(best) and is_no_worse(plan, best, index)
    }
  } by {
    prove every path: Path {
      if is_path(plan, path) and links(plan, path, width, path.points[0], end_of(path)) {
        root(pools, end_of(path)) == root(pools, path.points[0])
      }
    } by {
      stays_in_pool(plan, pools, width, path, path.points.size - 1)
    }
  }
}

proof fn within_is_in_reach(plan: Plan, found: Size?, section: Segment, needed: Int) {
  require (needed - 1) * 1000 < plan.ratio.units * section.thickness.units <= needed * 1000
  require is_best_within(plan, found, section, needed)
  claim is_best_in_reach(plan, found, section)
}
