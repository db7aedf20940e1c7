// Finds the best reservoir in reach of each section. A thinner section can draw through all that a
// thicker one can, so one pass from the thickest to the thinnest serves them all.
import graph { UnionFind }
import ./feeding { can_feed, is_reservoir_at, thickness_needed }
import ./filling { are_metal_levels, is_cup, is_full }
import ./plan { Plan, Segment, height_at, indexes }
import ./routes { Path, end_of, is_path }

part proofs/reach

// Whether `reservoir` would keep `section` from being cut off.
pub spec fn is_in_reach(plan: Plan, reservoir: Segment, section: Segment) -> Bool {
  can_feed(plan, reservoir, section) and any path: Path {
    is_path(plan, path)
      and (path.points[0] == section.from or path.points[0] == section.to)
      and (every index in path.segments { can_feed(plan, plan.segments[index], section) })
      and is_reservoir_at(plan, reservoir, end_of(path))
  }
}

pub spec fn is_at_cup(plan: Plan, segment: Segment) -> Bool {
  is_cup(plan, segment.from) or is_cup(plan, segment.to)
}

pub spec fn top_of(plan: Plan, segment: Segment) -> Int {
  max(height_at(plan, plan.pour, segment.from), height_at(plan, plan.pour, segment.to))
}

// A reservoir at a cup is best, then the one whose top is highest, and then the first in the plan.
pub spec fn is_no_worse(plan: Plan, index: Int, other: Int) -> Bool {
  (a, b) = (plan.segments[index], plan.segments[other])
  if is_at_cup(plan, a) != is_at_cup(plan, b) { return is_at_cup(plan, a) }
  top_of(plan, a) > top_of(plan, b) or (top_of(plan, a) == top_of(plan, b) and index <= other)
}

// Whether `found` is the best reservoir in reach of `section`, or none because there is none.
pub spec fn is_best_in_reach(plan: Plan, found: Size?, section: Segment) -> Bool {
  (if found is some(best) {
    best < plan.segments.size and is_in_reach(plan, plan.segments[best], section)
  })
    and every index, reservoir in plan.segments {
      if is_in_reach(plan, reservoir, section) {
        found is some(best) and is_no_worse(plan, best, index)
      }
    }
}

// For each segment, the best reservoir in its reach.
pub fn best_reservoirs(plan: Plan, levels: [Int?]) -> List<Size?> {
  proved require are_metal_levels(plan, levels)
  claim result.size == plan.segments.size
  claim every index, section in plan.segments { is_best_in_reach(plan, result[index], section) }

  thicknesses = plan.segments.map(segment => segment.thickness.units)
  var order = indexes(plan.segments.size)
  order.sort_by_int(index => -thicknesses[index])

  var pools = Pools { sets: UnionFind.new(), best: List<Size?>.filled(plan.points.size, none) }
  var found = List<Size?>.filled(plan.segments.size, none), opened = 0
  prove every section in plan.segments { is_backed(plan, pools, section) } by {
    starts_backed(plan, pools, section)
  }

  prove every index in 0..order.size { order.has(index) }
  for at, index in order {
    // All that's been joined can feed the sections that are left, and the others have their answer.
    invariant 0 <= opened <= order.size and fits(plan, pools) and found.size == order.size
    invariant every done in order[..opened] { has_joined(plan, pools, done) }
    invariant every later in order[at..] { is_backed(plan, pools, plan.segments[later]) }
    invariant every done in order[..at] { is_best_in_reach(plan, found[done], plan.segments[done]) }

    section = plan.segments[index]
    needed = thickness_needed(plan, section).units
    while opened < order.size and thicknesses[order[opened]] >= needed {
      invariant 0 <= opened <= order.size and fits(plan, pools)
      invariant every done in order[..opened] { has_joined(plan, pools, done) }
      invariant every later in order[at..] { is_backed(plan, pools, plan.segments[later]) }

      prove every later in order[at..] {
        thicknesses[order[opened]] * 1000 >= plan.ratio.units * plan.segments[later].thickness.units
      }

      if is_full(plan.segments[order[opened]], levels) { pools.join(plan, order[opened]) }
      opened += 1
    }

    prove every other, segment in plan.segments {
      if can_feed(plan, segment, section) { has_joined(plan, pools, other) }
    }

    spec before = pools
    best = pools.best_at_ends(plan, section)
    proof finds_best(plan, before, section, best)
    proof keeps_all(plan, before, pools)
    found[index] = best
  }

  found
}

// The sets of points that are connected by the segments that have been joined so far.
data Pools {
  sets: UnionFind,
  best: List<Size?>,  // At the root of each set, the best reservoir among its segments.
}

fn Pools.join(edit self, plan: Plan, index: Size) {
  proved require fits(plan, self) and index < plan.segments.size
  claim fits(plan, self) and has_joined(plan, self, index)
  claim every other in 0..plan.segments.size {
    if has_joined(plan, old self, other) { has_joined(plan, self, other) }
  }

  claim every section in plan.segments {
    if is_backed(plan, old self, section) and can_feed(plan, plan.segments[index], section) {
      is_backed(plan, self, section)
    }
  }

  segment = plan.segments[index]
  var best = @best_at_ends(plan, segment)
  if plan.is_reservoir(segment) { best = better(plan, best, index) }

  _ = @sets.union(segment.from, segment.to)
  merged = @sets.find(segment.from)
  @best[merged] = best
  prove merges(plan, old self, self, index)
  prove every section in plan.segments {
    if is_backed(plan, old self, section) and can_feed(plan, segment, section) {
      is_backed(plan, self, section)
    }
  } by {
    stays_backed(plan, old self, self, index, section)
  }
}

fn Pools.best_at_ends(edit self, plan: Plan, segment: Segment) -> Size? {
  proved require fits(plan, self)
    and segment.from < plan.points.size
    and segment.to < plan.points.size
  claim are_alike(plan, old self, self)
  claim is_better_of(plan, result, best_at(old self, segment.from), best_at(old self, segment.to))

  from = @sets.find(segment.from)
  to = @sets.find(segment.to)
  better(plan, @best[from], @best[to])
}

fn better(plan: Plan, first: Size?, second: Size?) -> Size? {
  a = first else return second
  b = second else return first
  if rank(plan, a) >= rank(plan, b) { a } else { b }
}

fn rank(plan: Plan, index: Size) -> (Bool, Int, Int) {
  reservoir = plan.segments[index]
  (plan.ends_at_cup(reservoir), plan.top(reservoir), -index)
}
