// Finds the best reservoir in reach of each section. A section that needs less can draw through all
// that one which needs more can, so one pass from the thickest to the thinnest serves them all.
import ./feeding { can_feed, carries, is_reservoir_at, thickness_needed }
import ./filling { are_metal_levels, is_full }
import ./plan { Plan, Segment, indexes, top_of }
import ./pools { Pools, Reservoir }
import ./routes { Path, end_of, is_path }
import ./standing { is_at_cup, standing, standing_of }

part proofs/reach

// Whether `reservoir` would keep `section` from being cut off.
pub spec fn is_in_reach(plan: Plan, reservoir: Segment, section: Segment) -> Bool {
  can_feed(plan, reservoir, section) and any path: Path {
    is_path(plan, path)
      and (path.points[0] == section.from or path.points[0] == section.to)
      and (every index in path.segments { can_feed(plan, plan.segments[index], section) })
      and is_reservoir_at(plan, reservoir, end_of(path))
  }
}

// The same, for any `width` that neither the reservoir nor the path to it may narrow below.
pub spec fn is_within(plan: Plan, reservoir: Segment, segment: Segment, width: Int) -> Bool {
  carries(plan, reservoir, width) and any path: Path {
    is_path(plan, path)
      and (path.points[0] == segment.from or path.points[0] == segment.to)
      and (every index in path.segments { carries(plan, plan.segments[index], width) })
      and is_reservoir_at(plan, reservoir, end_of(path))
  }
}

// A path from `start` to `end` that doesn't narrow below `width`.
pub spec fn links(plan: Plan, path: Path, width: Int, start: Int, end: Int) -> Bool {
  is_path(plan, path)
    and path.points[0] == start
    and end_of(path) == end
    and every index in path.segments { carries(plan, plan.segments[index], width) }
}

pub spec fn are_linked(plan: Plan, width: Int, start: Int, end: Int) -> Bool {
  any path: Path { links(plan, path, width, start, end) }
}

// A reservoir at a cup is best, then the one whose top is highest, and then the first in the plan.
pub spec fn is_no_worse(plan: Plan, index: Int, other: Int) -> Bool {
  (a, b) = (plan.segments[index], plan.segments[other])
  if is_at_cup(plan, a) != is_at_cup(plan, b) { return is_at_cup(plan, a) }
  top_of(plan, a) > top_of(plan, b) or (top_of(plan, a) == top_of(plan, b) and index <= other)
}

// Whether `found` is the best reservoir in reach of `section`, or none because there is none.
pub spec fn is_best_in_reach(plan: Plan, found: Size?, section: Segment) -> Bool {
  (if found is some(best) {
    best < plan.segments.size and is_in_reach(plan, plan.segments[best], section)
  })
    and every index, reservoir in plan.segments {
      if is_in_reach(plan, reservoir, section) {
        found is some(best) and is_no_worse(plan, best, index)
      }
    }
}

pub spec fn is_best_within(plan: Plan, found: Size?, segment: Segment, width: Int) -> Bool {
  (if found is some(best) {
    best < plan.segments.size and is_within(plan, plan.segments[best], segment, width)
  })
    and every index, reservoir in plan.segments {
      if is_within(plan, reservoir, segment, width) {
        found is some(best) and is_no_worse(plan, best, index)
      }
    }
}

// For each segment, the best reservoir in its reach.
pub fn best_reservoirs(plan: Plan, levels: [Int?]) -> List<Size?> {
  proved require are_metal_levels(plan, levels)
  claim result.size == plan.segments.size
  claim every index, section in plan.segments { is_best_in_reach(plan, result[index], section) }

  widths = plan.segments.map(section => Int(thickness_needed(plan, section).units))
  found = best_within(plan, levels, widths)
  prove every index, section in plan.segments { is_best_in_reach(plan, found[index], section) } by {
    within_is_in_reach(plan, found[index], section, widths[index])
  }

  found
}

// For each segment, the best reservoir that it gets to without narrowing below its own of `widths`.
pub fn best_within(plan: Plan, levels: [Int?], widths: [Int]) -> List<Size?> {
  proved require are_metal_levels(plan, levels) and widths.size == plan.segments.size
  claim result.size == plan.segments.size
  claim every index, segment in plan.segments {
    is_best_within(plan, result[index], segment, widths[index])
  }

  thicknesses = plan.segments.map(segment => segment.thickness.units)
  var order = indexes(plan.segments.size), turns = indexes(plan.segments.size)
  order.sort_by_int(index => -thicknesses[index])
  turns.sort_by_int(index => -widths[index])

  var pools = Pools(plan.points.size)
  var found = List<Size?>.filled(plan.segments.size, none), opened = 0
  prove every width: Int { is_backed(plan, pools, width) } by { starts_backed(plan, pools, width) }

  for at, index in turns {
    // All that's been joined will do for the segments that are left. The others have their answer.
    invariant 0 <= opened <= order.size and fits(plan, pools) and found.size == order.size
    invariant every done in order[..opened] { has_joined(plan, pools, done) }
    invariant every later in turns[at..] { is_backed(plan, pools, widths[later]) }
    invariant every done in turns[..at] {
      is_best_within(plan, found[done], plan.segments[done], widths[done])
    }

    width = widths[index]
    while opened < order.size and thicknesses[order[opened]] >= width {
      invariant 0 <= opened <= order.size and fits(plan, pools)
      invariant every done in order[..opened] { has_joined(plan, pools, done) }
      invariant every later in turns[at..] { is_backed(plan, pools, widths[later]) }

      if is_full(plan.segments[order[opened]], levels) {
        open_segment(plan, edit pools, order[opened])
      }

      opened += 1
    }

    prove every other, segment in plan.segments {
      if carries(plan, segment, width) { has_joined(plan, pools, other) }
    }

    spec before = pools
    best = best_for(plan, edit pools, plan.segments[index])
    proof finds_best(plan, before, plan.segments[index], width, best)
    proof keeps_all(plan, before, pools)
    found[index] = best
  }

  found
}

// Lets metal be drawn through the segment `index`, and from it if it's a reservoir.
fn open_segment(plan: Plan, edit pools: Pools, index: Size) {
  proved require fits(plan, pools) and index < plan.segments.size
  claim fits(plan, pools) and has_joined(plan, pools, index)
  claim every other in 0..plan.segments.size {
    if has_joined(plan, old pools, other) { has_joined(plan, pools, other) }
  }

  claim every width: Int {
    if is_backed(plan, old pools, width) and carries(plan, plan.segments[index], width) {
      is_backed(plan, pools, width)
    }
  }

  segment = plan.segments[index]
  pools.join(segment)
  if plan.is_reservoir(segment) {
    reservoir = Reservoir { index, standing: standing(plan, segment), top: plan.top(segment) }
    pools.add(segment.from, reservoir)
  }

  prove merges(plan, old pools, pools, index)
  prove every width: Int {
    if is_backed(plan, old pools, width) and carries(plan, segment, width) {
      is_backed(plan, pools, width)
    }
  } by {
    stays_backed(plan, old pools, pools, index, width)
  }
}

// The best reservoir in the pools at the ends of `segment`.
fn best_for(plan: Plan, edit pools: Pools, segment: Segment) -> Size? {
  proved require fits(plan, pools)
    and segment.from < plan.points.size
    and segment.to < plan.points.size
  claim are_alike(plan, old pools, pools)
  claim is_better_of(plan, result, best_at(old pools, segment.from), best_at(old pools, segment.to))

  pools.best_at_ends(segment)?.index
}
