// The invariants and lemmas for the proofs of `standings_beyond` and `NeckSearch`.
part of neck_search

// Which reservoirs are drawn on doesn't depend on which of their ends the path leads to.
pub proof fn within_is_drawn(plan: Plan, source: Segment, segment: Segment, width: Int) {
  require plan.segments.has(source) and is_reservoir_at(plan, source, source.from)
  claim is_within(plan, source, segment, width)
    == (carries(plan, source, width)
      and (are_linked(plan, width, segment.from, source.from)
        or are_linked(plan, width, segment.to, source.from)))

  if carries(plan, source, width) {
    reach.links_ends(plan, width, source)
    reach.links_through(plan, width, segment.from, source.to, source.from)
  }
}

proof fn best_sets_standing(plan: Plan, segment: Segment, best_source: Size?, beyond: Int) {
  require plan.segments.has(segment)
  require is_best_within(plan, best_source, segment, segment.thickness.units + 1)
  require beyond
    == if best_source is some(best) {
      max(standing_of(plan, segment), standing_of(plan, plan.segments[best]))
    } else {
      standing_of(plan, segment)
    }

  claim has_standing_beyond(plan, segment, beyond)
    and not has_standing_beyond(plan, segment, beyond + 1)

  width = segment.thickness.units + 1
  if best_source is some(best) { within_is_drawn(plan, plan.segments[best], segment, width) }
}

// What a point draws on, so does any that's linked to it.
proof fn draws_through(plan: Plan, point: Int, other: Int, link: Int, width: Int, least: Int) {
  require are_linked(plan, link, point, other) and width <= link
  claim if draws(plan, other, width, least) { draws(plan, point, width, least) }

  prove every source in plan.segments {
    if are_linked(plan, width, other, source.from) { are_linked(plan, width, point, source.from) }
  } by {
    reach.links_through(plan, width, point, other, source.from)
  }
}

proof fn draws_thinner(plan: Plan, point: Int, thick: Int, thin: Int, least: Int) {
  claim if thin <= thick and draws(plan, point, thick, least) { draws(plan, point, thin, least) }
}

spec fn is_candidate(plan: Plan, candidate: Candidate) -> Bool {
  candidate.index < plan.segments.size
    and fills(plan, plan.segments[candidate.index])
    and candidate.width == plan.segments[candidate.index].thickness.units
    and has_standing_beyond(plan, plan.segments[candidate.index], candidate.beyond)
    and not has_standing_beyond(plan, plan.segments[candidate.index], candidate.beyond + 1)
}

// Every full segment has a candidate, and they're in the order that `in_order` sorts them into.
spec fn are_in_order(plan: Plan, all: [Candidate]) -> Bool {
  (every candidate in all { is_candidate(plan, candidate) })
    and (every index, segment in plan.segments {
      if fills(plan, segment) {
        any candidate in all { candidate.index == index }
      }
    })
    and every i in 0..all.size {
      every j in i + 1..all.size {
        all[i].width < all[j].width
          or (all[i].width == all[j].width and all[i].beyond >= all[j].beyond)
      }
    }
}

spec fn ends_at(plan: Plan, candidate: Candidate, point: Int) -> Bool {
  candidate.index < plan.segments.size
    and (plan.segments[candidate.index].from == point or plan.segments[candidate.index].to == point)
}

spec fn are_first(plan: Plan, all: [Candidate], first: [Size?]) -> Bool {
  first.size == plan.points.size
    and (every point, found in first {
      if found is some(at) { at < all.size and ends_at(plan, all[at], point) }
    })
    and every point, found in first {
      every other, candidate in all {
        if ends_at(plan, candidate, point) { found is some(at) and at >= other }
      }
    }
}

spec fn start_of(plan: Plan, candidate: Candidate) -> Int { plan.segments[candidate.index].from }

// A path as thick as `candidate` leads to it from `point`, and none that's thicker leads to a
// reservoir that's high enough.
spec fn leads_to(plan: Plan, point: Int, candidate: Candidate, least: Int) -> Bool {
  candidate.index < plan.segments.size
    and are_linked(plan, candidate.width, point, start_of(plan, candidate))
    and not draws(plan, point, candidate.width + 1, least)
}

// A candidate that's too low leads to the one that's onward from it.
spec fn lead_onward(plan: Plan, all: [Candidate], onward: [Size?], least: Int) -> Bool {
  onward.size == all.size and every at, candidate in all {
    if onward[at] is some(next) {
      next < at
        and leads_to(plan, start_of(plan, candidate), all[next], max(least, candidate.beyond + 1))
    }
  }
}

pub proof fn stay_ready(plan: Plan, search: NeckSearch, least: Int, higher: Int) {
  require is_ready(plan, search, least) and least <= higher
  claim is_ready(plan, search, higher)
}

// A path from `point` that's at least `width` thick starts with a candidate that is.
proof fn starts_at_first(plan: Plan, all: [Candidate], first: [Size?], point: Int, least: Int) {
  require are_in_order(plan, all) and are_first(plan, all, first) and 0 <= point < first.size
  claim if first[point] is some(at) {
    leads_to(plan, point, all[at], least)
  } else {
    not draws(plan, point, 1, least)
  }

  if first[point] is some(at) {
    reach.links_ends(plan, all[at].width, plan.segments[all[at].index])
  }
}

proof fn passes_on(plan: Plan, all: [Candidate], onward: [Size?], point: Int, at: Int, least: Int) {
  require are_in_order(plan, all) and lead_onward(plan, all, onward, least) and 0 <= at < all.size
  require all[at].beyond < least and leads_to(plan, point, all[at], least)
  claim if onward[at] is some(next) { leads_to(plan, point, all[next], least) }

  if onward[at] is some(next) {
    (near, far) = (start_of(plan, all[at]), start_of(plan, all[next]))
    reach.links_through(plan, all[next].width, point, near, far)
    if all[next].width < all[at].width {
      reach.links_both_ways(plan, all[at].width, point, near)
      draws_through(plan, near, point, all[at].width, all[next].width + 1, least)
    }
  }
}

// `latest` was joined to the pool of `member`, so it's linked to it, and the standing beyond it is
// no lower.
spec fn follows(plan: Plan, latest: Candidate, member: Candidate) -> Bool {
  member.beyond <= latest.beyond
    and member.index < plan.segments.size
    and latest.index < plan.segments.size
    and are_linked(plan, latest.width, start_of(plan, member), start_of(plan, latest))
}

// The candidates before `at` are yet to be joined, and each pool's root follows its members.
spec fn are_pooled(plan: Plan, all: [Candidate], sets: UnionFind, at: Int) -> Bool {
  every member, candidate in all {
    root = sets.smallest_in_set(member)
    min(at, member) <= root <= member and follows(plan, all[root], candidate)
  }
}

spec fn is_in_pool(first: [Size?], sets: UnionFind, point: Int, at: Int) -> Bool {
  first[point] is some(member) and sets.smallest_in_set(member) == sets.smallest_in_set(at)
}

spec fn has_joined(plan: Plan, all: [Candidate], first: [Size?], sets: UnionFind, at: Int) -> Bool {
  segment = plan.segments[all[at].index]
  is_in_pool(first, sets, segment.from, at) and is_in_pool(first, sets, segment.to, at)
}

proof fn start_apart(plan: Plan, all: [Candidate], sets: UnionFind) {
  require are_in_order(plan, all)
  require every member in 0..all.size { sets.smallest_in_set(member) == member }
  claim are_pooled(plan, all, sets, all.size)

  prove every candidate in all { follows(plan, candidate, candidate) } by {
    reach.links_ends(plan, candidate.width, plan.segments[candidate.index])
  }
}

// A path that's thicker than the candidate `at` has been joined already, so it stays in one pool.
proof fn stays_in_pool(
  plan: Plan,
  all: [Candidate],
  first: [Size?],
  sets: UnionFind,
  at: Int,
  member: Int,
  path: Path,
  step: Int,
) {
  require are_in_order(plan, all) and first.size == plan.points.size and 0 <= at < all.size
  require every done in at + 1..all.size { has_joined(plan, all, first, sets, done) }
  require is_path(plan, path) and links(plan, path, all[at].width + 1, path.points[0], end_of(path))
  require is_in_pool(first, sets, path.points[0], member) and 0 <= step < path.points.size
  claim is_in_pool(first, sets, path.points[step], member)
  decreases step

  if step > 0 {
    stays_in_pool(plan, all, first, sets, at, member, path, step - 1)
  }
}

// Nothing that's thicker than the candidate `at` leads from a pool to a higher reservoir than its
// own.
proof fn draws_from_pool(
  plan: Plan,
  all: [Candidate],
  first: [Size?],
  sets: UnionFind,
  at: Int,
  point: Int,
  member: Int,
) {
  require are_in_order(plan, all)
    and first.size == plan.points.size
    and 0 <= at <= member < all.size
  require are_pooled(plan, all, sets, at) and 0 <= point < first.size and first[point] == member
  require every done in at + 1..all.size { has_joined(plan, all, first, sets, done) }
  claim not draws(plan, point, all[at].width + 1, all[sets.smallest_in_set(member)].beyond + 1)

  width = all[at].width + 1
  prove every index, source in plan.segments {
    if carries(plan, source, width) and are_linked(plan, width, point, source.from) {
      standing_of(plan, source) <= all[sets.smallest_in_set(member)].beyond
    }
  } by {
    prove every path: Path {
      if links(plan, path, width, point, source.from) {
        is_in_pool(first, sets, source.from, member)
      }
    } by {
      stays_in_pool(plan, all, first, sets, at, member, path, path.points.size - 1)
    }

    prove any done in at + 1..all.size { all[done].index == index }
  }
}

// The standing beyond a candidate is no lower than that beyond a thicker one that's linked to its
// end.
proof fn is_no_lower(plan: Plan, thin: Candidate, thick: Candidate, end: Int) {
  require is_candidate(plan, thin) and is_candidate(plan, thick) and thin.width < thick.width
  require ends_at(plan, thin, end) and are_linked(plan, thick.width, end, start_of(plan, thick))
  claim thick.beyond <= thin.beyond

  segment = plan.segments[thick.index]
  reach.links_ends(plan, thick.width, segment)
  draws_thinner(plan, segment.from, thick.width + 1, thick.width, thick.beyond)
  draws_thinner(plan, segment.to, thick.width + 1, thick.width, thick.beyond)
  draws_through(plan, segment.from, segment.to, thick.width, thick.width, thick.beyond)
  draws_through(plan, end, segment.from, thick.width, thick.width, thick.beyond)
  draws_thinner(plan, end, thick.width, thin.width + 1, thick.beyond)
}

// The candidate `at` is the next to be joined to the pool at its `end`.
proof fn joins_next(
  plan: Plan,
  all: [Candidate],
  first: [Size?],
  sets: UnionFind,
  at: Int,
  end: Int,
  member: Int,
) {
  require are_in_order(plan, all) and are_first(plan, all, first) and 0 <= at < all.size
  require are_pooled(plan, all, sets, at) and ends_at(plan, all[at], end) and first[end] == member
  require every done in at + 1..all.size { has_joined(plan, all, first, sets, done) }
  claim at <= member < all.size
  claim follows(plan, all[at], all[sets.smallest_in_set(member)])
  claim not draws(
    plan,
    start_of(plan, all[sets.smallest_in_set(member)]),
    all[at].width + 1,
    all[sets.smallest_in_set(member)].beyond + 1,
  )

  (next, latest) = (all[at], all[sets.smallest_in_set(member)])
  (near, far) = (start_of(plan, all[member]), start_of(plan, latest))
  reach.links_ends(plan, latest.width, plan.segments[all[member].index])
  reach.links_through(plan, latest.width, end, near, far)
  reach.links_both_ways(plan, latest.width, end, far)
  reach.links_thinner(plan, latest.width, next.width, far, end)
  reach.links_ends(plan, next.width, plan.segments[next.index])
  if next.width < latest.width {
    is_no_lower(plan, next, latest, end)
    draws_from_pool(plan, all, first, sets, at, end, member)
    draws_through(plan, end, far, latest.width, next.width + 1, latest.beyond + 1)
  }
}

proof fn stay_pooled(
  plan: Plan,
  all: [Candidate],
  before: UnionFind,
  after: UnionFind,
  at: Int,
  member: Int,
) {
  require are_in_order(plan, all)
    and 0 <= at <= member < all.size
    and are_pooled(plan, all, before, at)
  require follows(plan, all[at], all[before.smallest_in_set(member)])
  require every other in 0..all.size {
    root = before.smallest_in_set(other)
    after.smallest_in_set(other) == if root == before.smallest_in_set(member) { at } else { root }
  }

  claim are_pooled(plan, all, after, at)

  latest = all[before.smallest_in_set(member)]
  prove every candidate in all {
    if follows(plan, latest, candidate) { follows(plan, all[at], candidate) }
  } by {
    (near, far) = (start_of(plan, candidate), start_of(plan, latest))
    reach.links_thinner(plan, latest.width, all[at].width, near, far)
    reach.links_through(plan, all[at].width, near, far, start_of(plan, all[at]))
  }
}
