// The invariants and lemmas for the proof of `find_pockets`.
part of pockets

spec fn were_taken(taken: [Size], before: [Bool], after: [Bool]) -> Bool {
  after.size == before.size
    and (every point in taken { point < before.size and before[point] and not after[point] })
    and (every point in 0..before.size {
      after[point] == before[point] or any member in taken { member == point }
    })
    and every point in 0..before.size {
      taken.count(member => member == point) == if after[point] == before[point] { 0 } else { 1 }
    }
}

// What `Plan.segments_by_point` claims.
spec fn lists_segments(plan: Plan, touching: [List<Size>]) -> Bool {
  touching.size == plan.points.size
    and (every index, segment in plan.segments {
      touching[segment.from].has(index) and touching[segment.to].has(index)
    })
    and every point, listed in touching {
      every index in listed {
        index < plan.segments.size
          and (plan.segments[index].from == point or plan.segments[index].to == point)
      }
    }
}

// Air at a point that's left can only rise to others that are left.
spec fn rises_stay_left(plan: Plan, heights: [Int], is_left: [Bool]) -> Bool {
  heights.size == plan.points.size
    and is_left.size == plan.points.size
    and every segment in plan.segments {
      (from, to) = (segment.from, segment.to)
      (if heights[from] <= heights[to] and is_left[from] { is_left[to] })
        and (if heights[to] <= heights[from] and is_left[to] { is_left[from] })
    }
}

// The other end of a segment that ends at `point` is higher, or else isn't left.
spec fn is_taken_below(
  plan: Plan,
  heights: [Int],
  is_left: [Bool],
  point: Int,
  index: Int,
) -> Bool {
  segment = plan.segments[index]
  neighbor = if segment.from == point { segment.to } else { segment.from }
  heights[neighbor] > heights[point] or not is_left[neighbor]
}

proof fn rises_to_itself(plan: Plan, heights: [Int], point: Int) {
  require heights.size == plan.points.size and 0 <= point < heights.size
  claim can_rise_to(plan, heights, point, point)

  prove rises(plan, heights, Path { points: [point], segments: [] }, point)
}

proof fn rises_through(plan: Plan, heights: [Int], start: Int, index: Int, next: Int, top: Int) {
  require 0 <= index < plan.segments.size and routes.joins(plan.segments[index], start, next)
  require can_rise_to(plan, heights, next, top) and heights[start] <= heights[next]
  claim can_rise_to(plan, heights, start, top)

  prove every path: Path {
    if rises(plan, heights, path, next) and end_of(path) == top {
      can_rise_to(plan, heights, start, top)
    }
  } by {
    prove rises(plan, heights, routes.extended(path, index, start), start)
  }
}

// What's taken from below the highest point that's left is a pocket.
proof fn makes_pocket(plan: Plan, heights: [Int], taken: [Size], before: [Bool], after: [Bool]) {
  require rises_stay_left(plan, heights, before) and rises_stay_left(plan, heights, after)
  require taken.size > 0 and were_taken(taken, before, after)
  require every point in 0..heights.size {
    if before[point] { heights[point] <= heights[taken[0]] }
  }

  require every point in taken { can_rise_to(plan, heights, point, taken[0]) }
  claim is_pocket(plan, heights, taken)

  prove every path: Path {
    if rises(plan, heights, path, taken[0]) {
      heights[end_of(path)] == heights[taken[0]] and any point in taken { point == end_of(path) }
    }
  } by {
    stays_level(plan, heights, before, after, path, taken[0], path.segments.size)
  }
}

// A path that rises from the highest point that's left is level, and is taken along with that
// point.
proof fn stays_level(
  plan: Plan,
  heights: [Int],
  before: [Bool],
  after: [Bool],
  path: Path,
  top: Int,
  at: Int,
) {
  require rises_stay_left(plan, heights, before) and rises_stay_left(plan, heights, after)
  require rises(plan, heights, path, top)
    and before[top]
    and not after[top]
    and 0 <= at < path.points.size
  require every point in 0..heights.size {
    if before[point] { heights[point] <= heights[top] }
  }

  claim heights[path.points[at]] == heights[top]
    and before[path.points[at]]
    and not after[path.points[at]]
  decreases at

  if at > 0 { stays_level(plan, heights, before, after, path, top, at - 1) }
}
