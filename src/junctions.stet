// Finds the neck of the thickest path from a point to a reservoir of at least a given height.
//
// Each section wants a height of its own, and a search for each would be slow. So the full segments
// are joined into pools just once, from the thickest to the thinnest. The neck is the segment that
// first joins the point's pool to a reservoir that's high enough.
import graph { UnionFind }
import ./feeding { carries, is_reservoir_at }
import ./filling { are_metal_levels, fills, is_full }
import ./plan { Plan, Segment, indexes }
import ./reach { are_linked, best_within, is_at_cup, top_of }

// These are above and below any height that a plan can have.
const at_cup = 1 << 60
const no_reservoir = -at_cup

// How high a segment stands as a reservoir.
pub spec fn standing_of(plan: Plan, segment: Segment) -> Int {
  if is_at_cup(plan, segment) { return at_cup }
  if segment.role is :reservoir { top_of(plan, segment) } else { no_reservoir }
}

fn standing(plan: Plan, segment: Segment) -> Int {
  claim result == standing_of(plan, segment)

  if plan.ends_at_cup(segment) { return at_cup }
  if segment.role is :reservoir { plan.top(segment) } else { no_reservoir }
}

// For each segment, how high the highest reservoir stands that it's the neck for. That's the
// segment itself, or one that it has a thicker path to.
pub fn supply_heights(plan: Plan, levels: [Int?]) -> List<Int> {
  proved require are_metal_levels(plan, levels)

  beyond = best_within(plan, levels, plan.segments.map(segment => segment.thickness.units + 1))
  List.filled_by(plan.segments.size, index => {
    own = standing(plan, plan.segments[index])
    if beyond[index] is some(best) { max(own, standing(plan, plan.segments[best])) } else { own }
  })
}

// A full segment, with its supply's height.
data Junction { index: Size, width: Int, height: Int }

// The junctions are joined from the last to the first, and are known by their places in the list.
pub type Junctions {
  all: List<Junction>,
  first: List<Size?>,   // For each point, the first junction to be joined there.
  onward: List<Size?>,  // For each junction, the next that's joined to its pool, or a later one.
}

pub fn Junctions.new(plan: Plan, levels: [Int?], heights: [Int]) -> Junctions {
  proved require are_metal_levels(plan, levels)

  var all = indexes(plan.segments.size)
    .filter(index => is_full(plan.segments[index], levels))
    .map(index => Junction {
      index,
      width: plan.segments[index].thickness.units,
      height: heights[index],
    })

  // Of equally thick segments, those with a lower supply are joined first. So of several necks in a
  // row, the one that completes the path is the nearest to the reservoir.
  all.sort_by(junction => (junction.width, -junction.height, -junction.index))

  var first = List<Size?>.filled(plan.points.size, none)
  for at, junction in all {
    first[plan.segments[junction.index].from] = at
    first[plan.segments[junction.index].to] = at
  }

  // A set's root is its smallest number, which is the junction that was joined last.
  var pools = UnionFind.new(), onward = List<Size?>.filled(all.size, none)
  for at in reverse 0..all.size {
    segment = plan.segments[all[at].index]
    for end in [segment.from, segment.to] {
      member = first[end] else panic("a junction's end has a first junction")
      latest = pools.find(member)
      if pools.union(member, at) { onward[latest] = at }
    }
  }

  Junctions { all, first, onward }
}

// The neck of the thickest path from either end of `section` to a reservoir that stands at `least`
// or higher. No later call may ask for less, since this one leaves shortcuts past what's too low.
pub fn Junctions.neck(edit self, section: Segment, least: Int) -> Size? {
  from = @climb(section.from, least)
  to = @climb(section.to, least)
  at = try [from, to].filter_map(found => found).max()
  @all[at].index
}

fn Junctions.climb(edit self, point: Size, least: Int) -> Size? {
  var at = try @first[point]
  while @all[at].height < least {
    next = @onward[at] else panic("metal comes from a cup")
    if @all[next].height < least { @onward[at] = @onward[next] }
    at = @onward[at] else panic("metal comes from a cup")
  }

  at
}
