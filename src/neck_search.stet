// Finds the neck of the thickest path from a section to a reservoir of at least a given standing.
//
// Each section needs a standing of its own, and a search for each would be slow. So the full
// segments are joined into pools just once, from the thickest to the thinnest. The neck is the
// segment that first joins the section's pool to a reservoir that's high enough.
import graph { UnionFind }
import ./feeding { carries, is_reservoir_at }
import ./filling { are_metal_levels, fills, is_full }
import ./plan { Plan, Segment, indexes }
import ./reach { are_linked, best_within, is_best_within, is_within, links }
import ./routes { Path, end_of, is_path }
import ./standing { no_reservoir, standing, standing_of }

part proofs/neck_search

// Whether a path from `point` leads to a reservoir that stands at `least` or higher, and neither
// narrows below `width`.
pub spec fn draws(plan: Plan, point: Int, width: Int, least: Int) -> Bool {
  any source in plan.segments {
    carries(plan, source, width)
      and standing_of(plan, source) >= least
      and are_linked(plan, width, point, source.from)
  }
}

pub spec fn either_draws(plan: Plan, segment: Segment, width: Int, least: Int) -> Bool {
  draws(plan, segment.from, width, least) or draws(plan, segment.to, width, least)
}

// Whether `segment` stands at `least` or higher, or has a thicker path to a reservoir that does.
pub spec fn has_standing_beyond(plan: Plan, segment: Segment, least: Int) -> Bool {
  standing_of(plan, segment) >= least
    or either_draws(plan, segment, segment.thickness.units + 1, least)
}

pub spec fn are_standings_beyond(plan: Plan, standings: [Int]) -> Bool {
  standings.size == plan.segments.size and every index, segment in plan.segments {
    has_standing_beyond(plan, segment, standings[index])
      and not has_standing_beyond(plan, segment, standings[index] + 1)
  }
}

// `segment` is the narrowest on a path from `section` to a reservoir that stands at `least` or
// higher, and no such path is thicker.
pub spec fn is_narrowest_to_standing(
  plan: Plan,
  segment: Segment,
  section: Segment,
  least: Int,
) -> Bool {
  width = segment.thickness.units
  fills(plan, segment)
    and (are_linked(plan, width, section.from, segment.from)
      or are_linked(plan, width, section.to, segment.from))
    and has_standing_beyond(plan, segment, least)
    and not either_draws(plan, section, width + 1, least)
}

// For each segment, the best standing beyond it. That's its own, or that of a reservoir that it has
// a thicker path to. A segment can be the neck only of a section that needs no more than that.
pub fn standings_beyond(plan: Plan, levels: [Int?]) -> List<Int> {
  proved require are_metal_levels(plan, levels)
  claim are_standings_beyond(plan, result)

  sources = best_within(plan, levels, plan.segments.map(segment => segment.thickness.units + 1))
  standings = List.filled_by(plan.segments.size, index => {
    own = standing(plan, plan.segments[index])
    if sources[index] is some(best) { max(own, standing(plan, plan.segments[best])) } else { own }
  })

  prove every index, segment in plan.segments {
    has_standing_beyond(plan, segment, standings[index])
      and not has_standing_beyond(plan, segment, standings[index] + 1)
  } by {
    best_sets_standing(plan, segment, sources[index], standings[index])
  }

  standings
}

// A full segment, which may be a neck. `beyond` is the best standing beyond it.
data Candidate { index: Size, width: Int, beyond: Int }

// The candidates are joined from the last to the first, and are known by their places in the list.
pub type NeckSearch {
  all: List<Candidate>,
  first: List<Size?>,   // For each point, the first candidate to be joined there.
  onward: List<Size?>,  // For each candidate, the next that's joined to its pool, or a later one.
}

// Whether `search` can be asked for a reservoir that stands at `least` or higher.
pub spec fn is_ready(plan: Plan, search: NeckSearch, least: Int) -> Bool {
  are_in_order(plan, search.all)
    and are_first(plan, search.all, search.first)
    and lead_onward(plan, search.all, search.onward, least)
}

pub fn NeckSearch.new(plan: Plan, levels: [Int?], standings: [Int]) -> NeckSearch {
  proved require are_metal_levels(plan, levels) and are_standings_beyond(plan, standings)
  claim is_ready(plan, result, no_reservoir)

  all = in_order(plan, levels, standings)
  var first = List<Size?>.filled(plan.points.size, none)
  for at, candidate in all {
    first[plan.segments[candidate.index].from] = at
    first[plan.segments[candidate.index].to] = at
  }

  onward = join_all(plan, all, first)
  NeckSearch { all, first, onward }
}

// Of equally thick segments, those with a lower standing beyond them are joined first. So of
// several necks in a row, the one that completes the path is the nearest to the reservoir.
fn in_order(plan: Plan, levels: [Int?], standings: [Int]) -> List<Candidate> {
  proved require are_metal_levels(plan, levels) and are_standings_beyond(plan, standings)
  claim are_in_order(plan, result)

  full = indexes(plan.segments.size).filter(index => is_full(plan.segments[index], levels))
  var all = full.map(index => {
    Candidate { index, width: plan.segments[index].thickness.units, beyond: standings[index] }
  })

  all.sort_by(candidate => (candidate.width, -candidate.beyond, -candidate.index))
  all
}

// For each candidate, the next that's joined to its pool.
fn join_all(plan: Plan, all: [Candidate], first: [Size?]) -> List<Size?> {
  proved require are_in_order(plan, all) and are_first(plan, all, first)
  claim lead_onward(plan, all, result, no_reservoir)

  // A set's root is its smallest number, which is the candidate that was joined last.
  var sets = UnionFind.new(), onward = List<Size?>.filled(all.size, none)
  proof start_apart(plan, all, sets)
  for at in reverse 0..all.size {
    invariant are_pooled(plan, all, sets, at) and lead_onward(plan, all, onward, no_reservoir)
    invariant every done in at..all.size { has_joined(plan, all, first, sets, done) }

    segment = plan.segments[all[at].index]
    for turn, end in [segment.from, segment.to] {
      invariant are_pooled(plan, all, sets, at) and lead_onward(plan, all, onward, no_reservoir)
      invariant every done in at + 1..all.size { has_joined(plan, all, first, sets, done) }
      invariant if turn > 0 { is_in_pool(first, sets, segment.from, at) }
      invariant if turn > 1 { is_in_pool(first, sets, segment.to, at) }

      member = first[end] else panic("a candidate's end has a first candidate")
      spec before = sets
      proof joins_next(plan, all, first, before, at, end, member)
      latest = sets.find(member)
      if sets.union(member, at) { onward[latest] = at }
      proof stay_pooled(plan, all, before, sets, at, member)
    }
  }

  onward
}

// The neck of the thickest path from either end of `section` to a reservoir that stands at `least`
// or higher. No later call may ask for less, since this one leaves shortcuts past what's too low.
pub fn NeckSearch.neck(edit self, plan: Plan, section: Segment, least: Int) -> Size? {
  proved require is_ready(plan, self, least) and plan.segments.has(section)
  claim is_ready(plan, self, least)
  claim if result is some(index) {
    index < plan.segments.size
      and is_narrowest_to_standing(plan, plan.segments[index], section, least)
  }

  from = @climb(plan, section.from, least)
  to = @climb(plan, section.to, least)
  at = try earlier(from, to)
  @all[at].index
}

// Of two candidates, the one that's joined first, and so is no thinner.
fn earlier(first: Size?, second: Size?) -> Size? {
  a = first else return second
  b = second else return first
  max(a, b)
}

// The candidate that first joins the pool of `point` to a reservoir that's high enough, or none if
// no full segment ends there.
fn NeckSearch.climb(edit self, plan: Plan, point: Size, least: Int) -> Size? {
  proved require is_ready(plan, self, least) and point < plan.points.size
  claim is_ready(plan, self, least) and @all == old @all
  claim if result is some(at) {
    at < @all.size and @all[at].beyond >= least and leads_to(plan, point, @all[at], least)
  } else {
    not draws(plan, point, 1, least)
  }

  proof starts_at_first(plan, @all, @first, point, least)
  var at = try @first[point]
  while @all[at].beyond < least {
    // No path that's thicker than this candidate leads from the point to a high enough reservoir.
    invariant at < @all.size and leads_to(plan, point, @all[at], least)

    next = @onward[at] else panic("metal comes from a cup")
    if @all[next].beyond < least {
      proof passes_on(plan, @all, @onward, plan.segments[@all[at].index].from, next, least)
      @onward[at] = @onward[next]
    }

    proof passes_on(plan, @all, @onward, point, at, least)
    at = @onward[at] else panic("metal comes from a cup")
  }

  at
}
