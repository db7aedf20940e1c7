// The invariants and lemmas for the proofs of `supply_heights` and `Junctions`.
part of junctions

// Which reservoirs are drawn on doesn't depend on which of their ends the path leads to.
pub proof fn within_is_drawn(plan: Plan, source: Segment, segment: Segment, width: Int) {
  require plan.segments.has(source) and is_reservoir_at(plan, source, source.from)
  claim is_within(plan, source, segment, width)
    == (carries(plan, source, width)
      and (are_linked(plan, width, segment.from, source.from)
        or are_linked(plan, width, segment.to, source.from)))

  if carries(plan, source, width) {
    reach.links_ends(plan, width, source)
    reach.links_through(plan, width, segment.from, source.to, source.from)
  }
}

proof fn best_sets_height(plan: Plan, segment: Segment, beyond: Size?, height: Int) {
  require plan.segments.has(segment)
  require is_best_within(plan, beyond, segment, segment.thickness.units + 1)
  require height
    == if beyond is some(best) {
      max(standing_of(plan, segment), standing_of(plan, plan.segments[best]))
    } else {
      standing_of(plan, segment)
    }

  claim is_neck_for(plan, segment, height) and not is_neck_for(plan, segment, height + 1)

  width = segment.thickness.units + 1
  if beyond is some(best) { within_is_drawn(plan, plan.segments[best], segment, width) }
}

// What a point draws on, so does any that's linked to it.
proof fn draws_through(plan: Plan, point: Int, other: Int, link: Int, width: Int, least: Int) {
  require are_linked(plan, link, point, other) and width <= link
  claim if draws(plan, other, width, least) { draws(plan, point, width, least) }

  prove every source in plan.segments {
    if are_linked(plan, width, other, source.from) { are_linked(plan, width, point, source.from) }
  } by {
    reach.links_through(plan, width, point, other, source.from)
  }
}

proof fn draws_thinner(plan: Plan, point: Int, thick: Int, thin: Int, least: Int) {
  claim if thin <= thick and draws(plan, point, thick, least) { draws(plan, point, thin, least) }
}

spec fn is_junction(plan: Plan, junction: Junction) -> Bool {
  junction.index < plan.segments.size
    and fills(plan, plan.segments[junction.index])
    and junction.width == plan.segments[junction.index].thickness.units
    and is_neck_for(plan, plan.segments[junction.index], junction.height)
    and not is_neck_for(plan, plan.segments[junction.index], junction.height + 1)
}

// Every full segment has a junction, and they're in the order that `in_order` sorts them into.
spec fn are_in_order(plan: Plan, all: [Junction]) -> Bool {
  (every junction in all { is_junction(plan, junction) })
    and (every index, segment in plan.segments {
      if fills(plan, segment) {
        any junction in all { junction.index == index }
      }
    })
    and every i in 0..all.size {
      every j in i + 1..all.size {
        all[i].width < all[j].width
          or (all[i].width == all[j].width and all[i].height >= all[j].height)
      }
    }
}

spec fn ends_at(plan: Plan, junction: Junction, point: Int) -> Bool {
  junction.index < plan.segments.size
    and (plan.segments[junction.index].from == point or plan.segments[junction.index].to == point)
}

spec fn are_first(plan: Plan, all: [Junction], first: [Size?]) -> Bool {
  first.size == plan.points.size
    and (every point, found in first {
      if found is some(at) { at < all.size and ends_at(plan, all[at], point) }
    })
    and every point, found in first {
      every other, junction in all {
        if ends_at(plan, junction, point) { found is some(at) and at >= other }
      }
    }
}

spec fn start_of(plan: Plan, junction: Junction) -> Int { plan.segments[junction.index].from }

// A path as thick as `junction` leads to it from `point`, and none that's thicker leads to a
// reservoir that's high enough.
spec fn leads_to(plan: Plan, point: Int, junction: Junction, least: Int) -> Bool {
  junction.index < plan.segments.size
    and are_linked(plan, junction.width, point, start_of(plan, junction))
    and not draws(plan, point, junction.width + 1, least)
}

// A junction that's too low leads to the one that's onward from it.
spec fn lead_onward(plan: Plan, all: [Junction], onward: [Size?], least: Int) -> Bool {
  onward.size == all.size and every at, junction in all {
    if onward[at] is some(next) {
      next < at
        and leads_to(plan, start_of(plan, junction), all[next], max(least, junction.height + 1))
    }
  }
}

pub proof fn stay_ready(plan: Plan, junctions: Junctions, least: Int, higher: Int) {
  require are_ready(plan, junctions, least) and least <= higher
  claim are_ready(plan, junctions, higher)
}

// A path from `point` that's at least `width` thick starts with a junction that is.
proof fn starts_at_first(plan: Plan, all: [Junction], first: [Size?], point: Int, least: Int) {
  require are_in_order(plan, all) and are_first(plan, all, first) and 0 <= point < first.size
  claim if first[point] is some(at) {
    leads_to(plan, point, all[at], least)
  } else {
    not draws(plan, point, 1, least)
  }

  if first[point] is some(at) {
    reach.links_ends(plan, all[at].width, plan.segments[all[at].index])
  }
}

proof fn passes_on(plan: Plan, all: [Junction], onward: [Size?], point: Int, at: Int, least: Int) {
  require are_in_order(plan, all) and lead_onward(plan, all, onward, least) and 0 <= at < all.size
  require all[at].height < least and leads_to(plan, point, all[at], least)
  claim if onward[at] is some(next) { leads_to(plan, point, all[next], least) }

  if onward[at] is some(next) {
    (near, far) = (start_of(plan, all[at]), start_of(plan, all[next]))
    reach.links_through(plan, all[next].width, point, near, far)
    if all[next].width < all[at].width {
      reach.links_both_ways(plan, all[at].width, point, near)
      draws_through(plan, near, point, all[at].width, all[next].width + 1, least)
    }
  }
}

// `latest` was joined to the pool of `member`, so it's linked to it, and its supply is no lower.
spec fn follows(plan: Plan, latest: Junction, member: Junction) -> Bool {
  member.height <= latest.height
    and member.index < plan.segments.size
    and latest.index < plan.segments.size
    and are_linked(plan, latest.width, start_of(plan, member), start_of(plan, latest))
}

// The junctions before `at` are yet to be joined, and each pool's root follows its members.
spec fn are_pooled(plan: Plan, all: [Junction], pools: UnionFind, at: Int) -> Bool {
  every member, junction in all {
    root = pools.smallest_in_set(member)
    min(at, member) <= root <= member and follows(plan, all[root], junction)
  }
}

spec fn is_in_pool(first: [Size?], pools: UnionFind, point: Int, at: Int) -> Bool {
  first[point] is some(member) and pools.smallest_in_set(member) == pools.smallest_in_set(at)
}

spec fn has_joined(plan: Plan, all: [Junction], first: [Size?], pools: UnionFind, at: Int) -> Bool {
  segment = plan.segments[all[at].index]
  is_in_pool(first, pools, segment.from, at) and is_in_pool(first, pools, segment.to, at)
}

proof fn start_apart(plan: Plan, all: [Junction], pools: UnionFind) {
  require are_in_order(plan, all)
  require every member in 0..all.size { pools.smallest_in_set(member) == member }
  claim are_pooled(plan, all, pools, all.size)

  prove every junction in all { follows(plan, junction, junction) } by {
    reach.links_ends(plan, junction.width, plan.segments[junction.index])
  }
}

// A path that's thicker than the junction `at` has been joined already, so it stays in one pool.
proof fn stays_in_pool(
  plan: Plan,
  all: [Junction],
  first: [Size?],
  pools: UnionFind,
  at: Int,
  member: Int,
  path: Path,
  step: Int,
) {
  require are_in_order(plan, all) and first.size == plan.points.size and 0 <= at < all.size
  require every done in at + 1..all.size { has_joined(plan, all, first, pools, done) }
  require is_path(plan, path) and links(plan, path, all[at].width + 1, path.points[0], end_of(path))
  require is_in_pool(first, pools, path.points[0], member) and 0 <= step < path.points.size
  claim is_in_pool(first, pools, path.points[step], member)
  decreases step

  if step > 0 {
    stays_in_pool(plan, all, first, pools, at, member, path, step - 1)
  }
}

// Nothing that's thicker than the junction `at` leads from a pool to a higher reservoir than its
// own.
proof fn draws_from_pool(
  plan: Plan,
  all: [Junction],
  first: [Size?],
  pools: UnionFind,
  at: Int,
  point: Int,
  member: Int,
) {
  require are_in_order(plan, all)
    and first.size == plan.points.size
    and 0 <= at <= member < all.size
  require are_pooled(plan, all, pools, at) and 0 <= point < first.size and first[point] == member
  require every done in at + 1..all.size { has_joined(plan, all, first, pools, done) }
  claim not draws(plan, point, all[at].width + 1, all[pools.smallest_in_set(member)].height + 1)

  width = all[at].width + 1
  prove every index, source in plan.segments {
    if carries(plan, source, width) and are_linked(plan, width, point, source.from) {
      standing_of(plan, source) <= all[pools.smallest_in_set(member)].height
    }
  } by {
    prove every path: Path {
      if links(plan, path, width, point, source.from) {
        is_in_pool(first, pools, source.from, member)
      }
    } by {
      stays_in_pool(plan, all, first, pools, at, member, path, path.points.size - 1)
    }

    prove any done in at + 1..all.size { all[done].index == index }
  }
}

// A junction's supply is no lower than that of a thicker one that's linked to its end.
proof fn is_no_lower(plan: Plan, thin: Junction, thick: Junction, end: Int) {
  require is_junction(plan, thin) and is_junction(plan, thick) and thin.width < thick.width
  require ends_at(plan, thin, end) and are_linked(plan, thick.width, end, start_of(plan, thick))
  claim thick.height <= thin.height

  segment = plan.segments[thick.index]
  reach.links_ends(plan, thick.width, segment)
  draws_thinner(plan, segment.from, thick.width + 1, thick.width, thick.height)
  draws_thinner(plan, segment.to, thick.width + 1, thick.width, thick.height)
  draws_through(plan, segment.from, segment.to, thick.width, thick.width, thick.height)
  draws_through(plan, end, segment.from, thick.width, thick.width, thick.height)
  draws_thinner(plan, end, thick.width, thin.width + 1, thick.height)
}

// The junction `at` is the next to be joined to the pool at its `end`.
proof fn joins_next(
  plan: Plan,
  all: [Junction],
  first: [Size?],
  pools: UnionFind,
  at: Int,
  end: Int,
  member: Int,
) {
  require are_in_order(plan, all) and are_first(plan, all, first) and 0 <= at < all.size
  require are_pooled(plan, all, pools, at) and ends_at(plan, all[at], end) and first[end] == member
  require every done in at + 1..all.size { has_joined(plan, all, first, pools, done) }
  claim at <= member < all.size
  claim follows(plan, all[at], all[pools.smallest_in_set(member)])
  claim not draws(
    plan,
    start_of(plan, all[pools.smallest_in_set(member)]),
    all[at].width + 1,
    all[pools.smallest_in_set(member)].height + 1,
  )

  (next, latest) = (all[at], all[pools.smallest_in_set(member)])
  (near, far) = (start_of(plan, all[member]), start_of(plan, latest))
  reach.links_ends(plan, latest.width, plan.segments[all[member].index])
  reach.links_through(plan, latest.width, end, near, far)
  reach.links_both_ways(plan, latest.width, end, far)
  reach.links_thinner(plan, latest.width, next.width, far, end)
  reach.links_ends(plan, next.width, plan.segments[next.index])
  if next.width < latest.width {
    is_no_lower(plan, next, latest, end)
    draws_from_pool(plan, all, first, pools, at, end, member)
    draws_through(plan, end, far, latest.width, next.width + 1, latest.height + 1)
  }
}

proof fn stay_pooled(
  plan: Plan,
  all: [Junction],
  before: UnionFind,
  after: UnionFind,
  at: Int,
  member: Int,
) {
  require are_in_order(plan, all)
    and 0 <= at <= member < all.size
    and are_pooled(plan, all, before, at)
  require follows(plan, all[at], all[before.smallest_in_set(member)])
  require every other in 0..all.size {
    root = before.smallest_in_set(other)
    after.smallest_in_set(other) == if root == before.smallest_in_set(member) { at } else { root }
  }

  claim are_pooled(plan, all, after, at)

  latest = all[before.smallest_in_set(member)]
  prove every junction in all {
    if follows(plan, latest, junction) { follows(plan, all[at], junction) }
  } by {
    (near, far) = (start_of(plan, junction), start_of(plan, latest))
    reach.links_thinner(plan, latest.width, all[at].width, near, far)
    reach.links_through(plan, all[at].width, near, far, start_of(plan, all[at]))
  }
}
