// Finds the neck of the thickest path from a point to a reservoir of at least a given height.
//
// Each section wants a height of its own, and a search for each would be slow. So the full segments
// are joined into pools just once, from the thickest to the thinnest. The neck is the segment that
// first joins the point's pool to a reservoir that's high enough.
import graph { UnionFind }
import ./feeding { carries, is_reservoir_at }
import ./filling { are_metal_levels, fills, is_full }
import ./plan { Plan, Segment, indexes }
import ./reach { are_linked, best_within, is_best_within, is_within, links }
import ./routes { Path, end_of, is_path }
import ./standing { no_reservoir, standing, standing_of }

part proofs/junctions

// Whether a path from `point` leads to a reservoir that stands at `least` or higher, and neither
// narrows below `width`.
pub spec fn draws(plan: Plan, point: Int, width: Int, least: Int) -> Bool {
  any source in plan.segments {
    carries(plan, source, width)
      and standing_of(plan, source) >= least
      and are_linked(plan, width, point, source.from)
  }
}

pub spec fn either_draws(plan: Plan, segment: Segment, width: Int, least: Int) -> Bool {
  draws(plan, segment.from, width, least) or draws(plan, segment.to, width, least)
}

// Whether `segment` stands at `least` or higher, or has a thicker path to a reservoir that does.
pub spec fn is_neck_for(plan: Plan, segment: Segment, least: Int) -> Bool {
  standing_of(plan, segment) >= least
    or either_draws(plan, segment, segment.thickness.units + 1, least)
}

pub spec fn are_supply_heights(plan: Plan, heights: [Int]) -> Bool {
  heights.size == plan.segments.size and every index, segment in plan.segments {
    is_neck_for(plan, segment, heights[index])
      and not is_neck_for(plan, segment, heights[index] + 1)
  }
}

// `neck` is on a path from `section` to a reservoir that stands at `least` or higher, and no such
// path is thicker.
pub spec fn is_neck_of(plan: Plan, neck: Segment, section: Segment, least: Int) -> Bool {
  width = neck.thickness.units
  fills(plan, neck)
    and (are_linked(plan, width, section.from, neck.from)
      or are_linked(plan, width, section.to, neck.from))
    and is_neck_for(plan, neck, least)
    and not either_draws(plan, section, width + 1, least)
}

// For each segment, how high the highest reservoir stands that it's the neck for. That's the
// segment itself, or one that it has a thicker path to.
pub fn supply_heights(plan: Plan, levels: [Int?]) -> List<Int> {
  proved require are_metal_levels(plan, levels)
  claim are_supply_heights(plan, result)

  beyond = best_within(plan, levels, plan.segments.map(segment => segment.thickness.units + 1))
  heights = List.filled_by(plan.segments.size, index => {
    own = standing(plan, plan.segments[index])
    if beyond[index] is some(best) { max(own, standing(plan, plan.segments[best])) } else { own }
  })

  prove every index, segment in plan.segments {
    is_neck_for(plan, segment, heights[index])
      and not is_neck_for(plan, segment, heights[index] + 1)
  } by {
    best_sets_height(plan, segment, beyond[index], heights[index])
  }

  heights
}

// A full segment, with its supply's height.
data Junction { index: Size, width: Int, height: Int }

// The junctions are joined from the last to the first, and are known by their places in the list.
pub type Junctions {
  all: List<Junction>,
  first: List<Size?>,   // For each point, the first junction to be joined there.
  onward: List<Size?>,  // For each junction, the next that's joined to its pool, or a later one.
}

// Whether `junctions` can be asked for a reservoir that stands at `least` or higher.
pub spec fn are_ready(plan: Plan, junctions: Junctions, least: Int) -> Bool {
  are_in_order(plan, junctions.all)
    and are_first(plan, junctions.all, junctions.first)
    and lead_onward(plan, junctions.all, junctions.onward, least)
}

pub fn Junctions.new(plan: Plan, levels: [Int?], heights: [Int]) -> Junctions {
  proved require are_metal_levels(plan, levels) and are_supply_heights(plan, heights)
  claim are_ready(plan, result, no_reservoir)

  all = in_order(plan, levels, heights)
  var first = List<Size?>.filled(plan.points.size, none)
  for at, junction in all {
    first[plan.segments[junction.index].from] = at
    first[plan.segments[junction.index].to] = at
  }

  onward = join_all(plan, all, first)
  Junctions { all, first, onward }
}

// Of equally thick segments, those with a lower supply are joined first. So of several necks in a
// row, the one that completes the path is the nearest to the reservoir.
fn in_order(plan: Plan, levels: [Int?], heights: [Int]) -> List<Junction> {
  proved require are_metal_levels(plan, levels) and are_supply_heights(plan, heights)
  claim are_in_order(plan, result)

  full = indexes(plan.segments.size).filter(index => is_full(plan.segments[index], levels))
  var all = full.map(index => {
    Junction { index, width: plan.segments[index].thickness.units, height: heights[index] }
  })

  all.sort_by(junction => (junction.width, -junction.height, -junction.index))
  all
}

// For each junction, the next that's joined to its pool.
fn join_all(plan: Plan, all: [Junction], first: [Size?]) -> List<Size?> {
  proved require are_in_order(plan, all) and are_first(plan, all, first)
  claim lead_onward(plan, all, result, no_reservoir)

  // A set's root is its smallest number, which is the junction that was joined last.
  var pools = UnionFind.new(), onward = List<Size?>.filled(all.size, none)
  proof start_apart(plan, all, pools)
  for at in reverse 0..all.size {
    invariant are_pooled(plan, all, pools, at) and lead_onward(plan, all, onward, no_reservoir)
    invariant every done in at..all.size { has_joined(plan, all, first, pools, done) }

    segment = plan.segments[all[at].index]
    for turn, end in [segment.from, segment.to] {
      invariant are_pooled(plan, all, pools, at) and lead_onward(plan, all, onward, no_reservoir)
      invariant every done in at + 1..all.size { has_joined(plan, all, first, pools, done) }
      invariant if turn > 0 { is_in_pool(first, pools, segment.from, at) }
      invariant if turn > 1 { is_in_pool(first, pools, segment.to, at) }

      member = first[end] else panic("a junction's end has a first junction")
      spec before = pools
      proof joins_next(plan, all, first, before, at, end, member)
      latest = pools.find(member)
      if pools.union(member, at) { onward[latest] = at }
      proof stay_pooled(plan, all, before, pools, at, member)
    }
  }

  onward
}

// The neck of the thickest path from either end of `section` to a reservoir that stands at `least`
// or higher. No later call may ask for less, since this one leaves shortcuts past what's too low.
pub fn Junctions.neck(edit self, plan: Plan, section: Segment, least: Int) -> Size? {
  proved require are_ready(plan, self, least) and plan.segments.has(section)
  claim are_ready(plan, self, least)
  claim if result is some(index) {
    index < plan.segments.size and is_neck_of(plan, plan.segments[index], section, least)
  }

  from = @climb(plan, section.from, least)
  to = @climb(plan, section.to, least)
  at = try earlier(from, to)
  @all[at].index
}

// Of two junctions, the one that's joined first, and so is no thinner.
fn earlier(first: Size?, second: Size?) -> Size? {
  a = first else return second
  b = second else return first
  max(a, b)
}

// The junction that first joins the pool of `point` to a reservoir that's high enough, or none if
// no full segment ends there.
fn Junctions.climb(edit self, plan: Plan, point: Size, least: Int) -> Size? {
  proved require are_ready(plan, self, least) and point < plan.points.size
  claim are_ready(plan, self, least) and @all == old @all
  claim if result is some(at) {
    at < @all.size and @all[at].height >= least and leads_to(plan, point, @all[at], least)
  } else {
    not draws(plan, point, 1, least)
  }

  proof starts_at_first(plan, @all, @first, point, least)
  var at = try @first[point]
  while @all[at].height < least {
    // No path that's thicker than this junction leads from the point to a high enough reservoir.
    invariant at < @all.size and leads_to(plan, point, @all[at], least)

    next = @onward[at] else panic("metal comes from a cup")
    if @all[next].height < least {
      proof passes_on(plan, @all, @onward, plan.segments[@all[at].index].from, next, least)
      @onward[at] = @onward[next]
    }

    proof passes_on(plan, @all, @onward, point, at, least)
    at = @onward[at] else panic("metal comes from a cup")
  }

  at
}
